.field-card { width: min(40rem, 100% - 24px); max-width: none; }
header { display: flex; align-items: center; justify-content: space-between; }
h2 { margin: 0; }
ol { display: grid; gap: 6px; }

.diagram { display: block; width: 100%; margin: 12px 0; border-radius: 8px; background: var(--panel-well); }
text { fill: var(--panel-text); font-size: 12px; text-anchor: middle; }
.sweep { fill: none; stroke: var(--signal); stroke-width: 2; stroke-linejoin: round; }
.pass { fill: var(--good); opacity: 0.25; }
.pass-label { fill: var(--good); }
