.scene { position: relative; margin: 0; border-radius: var(--panel-radius); overflow: hidden; }
svg { display: block; width: 100%; }

figcaption {
  position: absolute;
  inset: 0.45rem 0.8rem auto;
  display: flex;
  justify-content: space-between;
  gap: 0.5rem;
  margin: 0;
  color: #10303f;
  font-size: clamp(0.68rem, 2vw, 0.9rem);
  font-weight: 650;
}

.path { font-weight: 450; }

.level { stroke: #10303f; opacity: 0.08; }
.altitude { fill: #10303f; font-size: 9.5px; opacity: 0.75; }
.earth { stroke: #5f8f3e; stroke-width: 3; stroke-linejoin: round; }
.tick { stroke: #f8dcc4; }
.distance { fill: #f8dcc4; font-size: 12px; text-anchor: middle; }
.room { fill: #fff3b0; fill-opacity: 0.42; stroke: #fffbe6; stroke-opacity: 0.85; }
.sight { stroke: #17242c; stroke-width: 1.3; stroke-dasharray: 6 5; }
.pinch path { fill: #a3260f; }
.pinch text { fill: #fff; font-size: 13px; font-weight: 650; text-anchor: middle; }
