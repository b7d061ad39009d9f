.rule { stroke: #fff; opacity: 0.12; }
text { fill: #fff; font-size: 11px; opacity: 0.65; }
.crosshair { fill: none; stroke: var(--end); stroke-width: 2.5; stroke-linecap: round; }
.outline { stroke: var(--panel-well); stroke-width: 6; }
