.slate {
  position: relative;
  display: block;
  width: 100%;
  cursor: crosshair;
  touch-action: pan-y pinch-zoom;
  user-select: none;
}

.mark { stroke: var(--panel-well); stroke-width: 0.8; }
.best { fill: none; stroke: #fff; stroke-width: 1.5; stroke-dasharray: 3 2; }

.prompt {
  fill: var(--panel-text);
  stroke: var(--panel-well);
  stroke-width: 3;
  paint-order: stroke;
  font-size: 15px;
  text-anchor: middle;
}

.prompt.small { fill: var(--panel-muted); font-size: 13px; }
.for-touch { display: none; }

@media (any-pointer: coarse) {
  .for-mouse { display: none; }
  .for-touch { display: inline; }
}
