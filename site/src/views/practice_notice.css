:global(.workbench) > .practice { margin: 0; }
