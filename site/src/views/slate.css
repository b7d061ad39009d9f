.slate {
  display: block;
  width: 100%;
  border-radius: 8px;
  background: var(--panel-well);
  cursor: crosshair;
  touch-action: none;
  user-select: none;
}

.best { fill: none; stroke: #fff; stroke-width: 1.5; stroke-dasharray: 3 2; }
.prompt { fill: var(--panel-muted); font-size: 15px; text-anchor: middle; }
