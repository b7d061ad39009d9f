svg { display: block; width: 100%; border-radius: 8px; background: var(--panel-well); }
text { fill: var(--panel-muted); font-size: 10px; }
.target { stroke: var(--good); stroke-dasharray: 4 3; }
.trace { fill: none; stroke: var(--signal); stroke-width: 1.5; stroke-linejoin: round; }
.cursor { fill: #fff; }

.transport { display: flex; align-items: center; gap: 8px; margin-top: 6px; }
button { width: 36px; padding: 0; border: 0; background: var(--panel-line); color: var(--panel-text); }
input { flex: 1; min-width: 0; accent-color: var(--signal); }
.position { min-width: 5.8rem; font-size: 0.78rem; font-variant-numeric: tabular-nums; text-align: end; }
