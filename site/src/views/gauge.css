.dial, .chart { display: block; width: 100%; border-radius: 8px; }

.dial { background: radial-gradient(120% 140% at 50% 100%, #fff6d8, #ecd9a8); }
.dial text { fill: #3b3326; font-size: 10.5px; text-anchor: middle; }
.rim, .tick { fill: none; stroke: #3b3326; stroke-width: 1.2; }
.pass-band { fill: none; stroke: #23994a; stroke-width: 16; }
.peak { fill: #3b3326; }
.needle { fill: #c8321c; transition: rotate 110ms linear; }

.readout { display: flex; align-items: center; gap: 10px; }
.readout p { margin: 0; }
.reading { flex: 1; color: var(--signal); font: 650 1.5rem/1.1 ui-monospace, monospace; white-space: nowrap; }

button { width: 34px; padding: 0; border: 0; background: var(--panel-line); color: var(--panel-text); }
button[aria-pressed="true"] { background: var(--signal); color: var(--panel-well); }

.lamp { white-space: nowrap; color: var(--panel-muted); font-size: 0.85rem; }
.lamp::before { content: "● "; }
.steady { color: var(--good); }
.jittery { color: var(--signal); }

.chart { background: var(--panel-well); }
.chart text { fill: var(--panel-muted); font-size: 10px; }
.target { stroke: var(--good); stroke-dasharray: 4 3; }
.floor { stroke: var(--panel-line); }
.trace { fill: none; stroke: var(--signal); stroke-width: 1.5; stroke-linejoin: round; }

.figures { display: grid; grid-template-columns: repeat(3, 1fr); gap: 0; margin: 0; text-align: center; }
dt { color: var(--panel-muted); font-size: 0.75rem; }
dd { margin: 0; font: 600 1rem ui-monospace, monospace; }
.goal dd { color: var(--good); }

@container (width < 290px) {
  .reading { font-size: 1.05rem; }
}

@media (width < 740px) {
  .chart { display: none; }
}
