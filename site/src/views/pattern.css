canvas { position: absolute; inset: 0; width: 100%; height: 100%; }
.search { position: relative; display: block; width: 100%; }

polyline { fill: none; stroke-linejoin: round; stroke-linecap: round; }
.outline { stroke: var(--panel-well); stroke-width: 4.5; opacity: 0.75; }
.route { stroke: #fff; stroke-width: 1.8; }
.start { fill: #fff; stroke: var(--panel-well); stroke-width: 2; }

.label {
  fill: #3a1607;
  stroke: #ffe9a8;
  stroke-width: 4;
  stroke-linejoin: round;
  paint-order: stroke;
  font-size: 12px;
  font-weight: 650;
  text-anchor: middle;
}

.legend { display: flex; flex-wrap: wrap; align-items: center; gap: 4px 12px; font-size: 0.78rem; }
.swatches { display: flex; align-items: center; margin-inline-start: auto; }
.swatch { width: 1.6rem; color: #fff; text-align: center; }
.swatch:first-of-type { margin-inline-start: 6px; }
.swatch.pale { color: var(--panel-well); }

@media (prefers-reduced-motion: no-preference) {
  canvas { animation: develop 900ms ease-out; }
}

@keyframes develop { from { opacity: 0; } }
