.masthead {
  display: flex;
  align-items: center;
  justify-content: space-between;
  gap: 0 16px;
  padding: 0 max(20px, 50% - 650px);
  background: var(--panel);
  color: var(--panel-text);
}

.name { display: flex; align-items: center; gap: 8px; padding: 12px 0; font-weight: 700; white-space: nowrap; }
.name :global(svg) { width: 22px; height: 22px; color: var(--signal); }

nav { display: flex; flex-wrap: nowrap; gap: 0; margin-inline-start: auto; }

nav a {
  display: grid;
  padding: 7px 16px 3px;
  border-bottom: 3px solid transparent;
  border-radius: 0;
  outline-offset: -3px;
  color: var(--panel-muted);
  line-height: 1.25;
  text-align: center;
  text-decoration: none;
  white-space: nowrap;
}

nav a:hover { color: var(--panel-text); }
nav a[aria-current] { border-color: var(--signal); background: var(--panel-well); color: var(--panel-text); }

.sign-off {
  padding: 6px 14px;
  border: 1px solid var(--panel-muted);
  border-radius: 8px;
  color: var(--panel-text);
  text-decoration: none;
  white-space: nowrap;
}

.sign-off:hover, .sign-off[aria-current] { border-color: var(--signal); color: var(--signal); }

.stars { font-size: 0.8rem; letter-spacing: 1px; }
.won { color: var(--signal); }

@media (width < 1120px) {
  .masthead { flex-wrap: wrap; }
  nav { display: grid; order: 1; flex: 1 0 100%; grid-template-columns: repeat(6, 1fr); }
  nav a { padding-inline: 2px; }
}

@media (width < 740px) {
  .masthead { padding-inline: 10px; }
  nav { grid-template-columns: repeat(3, 1fr); font-size: 0.8rem; }
}
