ul { display: grid; gap: 2px; margin: 0; padding: 0; list-style: none; font-size: 0.85rem; }
li { margin: 0; }

.outcome { display: flex; align-items: baseline; justify-content: space-between; margin: 0; color: var(--bad); }
.outcome.passing { color: var(--good); }
.outcome strong { font: 650 1.6rem/1.1 ui-monospace, monospace; }

.losses li { display: grid; grid-template-columns: 6.2rem 1fr 3.9rem; align-items: center; gap: 6px; }
.track { height: 10px; border-radius: 5px; background: var(--panel-well); overflow: hidden; }
.bar { display: block; height: 100%; }
.amount { font-family: ui-monospace, monospace; text-align: end; }

.awards { padding-top: 8px; border-top: 1px solid var(--panel-line); }
.awards li { display: flex; align-items: center; gap: 7px; color: var(--panel-muted); }
.awards .earned { color: var(--signal); }
.earned :global(svg) { fill: currentColor; }

@container (width < 290px) {
  .outcome strong { font-size: 1.15rem; }
}
