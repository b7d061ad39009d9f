.hint-status { position: absolute; }

/* A press goes through the line to any control that it covers. */
:global(.floating-panel.hint) {
  width: max-content;
  padding: 2px 12px;
  border: 1px solid var(--signal);
  border-radius: 8px;
  background: var(--panel);
  color: var(--panel-text);
  font-size: 1rem;
  font-weight: 600;
  pointer-events: none;
}
