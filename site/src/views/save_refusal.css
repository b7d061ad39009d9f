/* The room below keeps this and its button clear of the notice at the foot of the window. */
.refusal { scroll-margin-bottom: 100px; animation: appear 300ms; }
:global(form) > .refusal { margin-bottom: 80px; }
:global(.workbench) > .refusal { margin: 0; }

@keyframes appear { from { opacity: 0.2; } }
