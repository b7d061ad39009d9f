.ready-result h1 { color: light-dark(#1b7038, var(--good)); }
.not_yet-result h1, .wrong strong { color: light-dark(#a3260f, var(--bad)); }

.result :global(tr) { --row-background: var(--page); }

.facts { display: flex; flex-wrap: wrap; gap: 12px 36px; }
.facts dt { color: var(--muted-foreground); font-size: 0.85rem; font-weight: 400; }
.facts dd { margin: 0; font-size: 1.1rem; font-weight: 650; overflow-wrap: anywhere; }

.answers { margin: 0; padding: 0; list-style: none; }
.answers li { margin: 0; }
