@import "stet/look";

@palette { color: #b8481f; gray: warm }

/* The instruments are dark whether the page is light or dark, so their colors are fixed. */
:root {
  --page: light-dark(#f7f1e7, #0f1216);
  --panel-radius: 14px;
  --panel: #1d252e;
  --panel-well: #11171e;
  --panel-line: #36424e;
  --panel-text: #eef1f2;
  --panel-muted: #a3b0ba;
  --near: #5fd0c8;
  --far: #c2a8f5;
  --ground: #e58a5a;
  --signal: #ffd166;
  --good: #7ddc8c;
  --bad: #ff8f7d;
}

html, body { background: var(--page); }

.workbench { display: grid; gap: 12px; max-width: 1340px; margin: 0 auto; padding: 12px 20px 20px; }
main:focus { outline: none; }
.workbench.passed { --headline: light-dark(#1b7038, var(--good)); }
.workbench.failed { --headline: light-dark(#a3260f, var(--bad)); }

/* A roof on each side, and the meter between them. */
.bench {
  display: grid;
  grid-template: "near middle far" / minmax(0, 1fr) 320px minmax(0, 1fr);
  gap: 12px;
}

.panel {
  container-type: inline-size;
  display: flex;
  flex-direction: column;
  justify-content: space-between;
  gap: 8px;
  padding: 12px;
  border-radius: var(--panel-radius);
  background: var(--panel);
  color: var(--panel-text);
}

.panel.middle { grid-area: middle; }
.panel.near { grid-area: near; --end: var(--near); }
.panel.far { grid-area: far; --end: var(--far); }
.panel header { display: flex; flex-wrap: wrap; align-items: center; justify-content: space-between; gap: 0 8px; }
.panel h2 { margin: 0; color: var(--end, inherit); font-size: 1rem; }

/* A dish's map is a drawing, which may have its pattern behind it. */
.map { position: relative; border-radius: 8px; background: var(--panel-well); overflow: hidden; }

@media (width < 960px) {
  .bench { grid-template-columns: minmax(0, 1fr) 250px minmax(0, 1fr); gap: 8px; }
}

@media (740px <= width < 960px) and (orientation: portrait) {
  .bench { grid-template: "near far" "middle middle" / minmax(0, 1fr) minmax(0, 1fr); }
  .panel.middle { justify-self: center; width: 360px; }
}

/* On a phone the meter stays between the roofs, so that it's in sight from either. */
@media (width < 740px) {
  .workbench { padding-inline: 10px; }
  .bench { grid-template: "near" "middle" "far" / minmax(0, 1fr); }
}
