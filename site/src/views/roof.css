.controls { display: grid; grid-template-columns: repeat(3, 1fr); gap: 8px; }

.control {
  display: grid;
  grid-template: "less setting more" / auto 1fr auto;
  border-radius: 8px;
  background: var(--panel-well);
}

.control p { grid-area: setting; display: grid; margin: 0; padding: 3px 0; text-align: center; line-height: 1.2; }
small { color: var(--panel-muted); font-size: 0.7rem; }
.setting { font: 600 0.9rem ui-monospace, monospace; }

button {
  min-width: 36px;
  height: 40px;
  padding: 0;
  border: 0;
  border-radius: 8px;
  background: var(--panel-line);
  color: var(--panel-text);
  touch-action: manipulation;
}

button:hover:enabled { background: #4a5967; }

@container (width < 400px) {
  .control { grid-template: "setting setting" "less more" / 1fr 1fr; gap: 0 3px; }
  button { min-width: 0; }
}

/* Both lines always take up their room, so that changing them never moves the map below. */
.key-hints { display: grid; flex: auto; justify-items: end; }
.key-hint { grid-area: 1 / 1; color: var(--panel-muted); font-size: 0.78rem; }
.key-hint.active { color: var(--end); }
.key-hint.unseen { visibility: hidden; }

@media (pointer: coarse) {
  .key-hints { display: none; }
}
