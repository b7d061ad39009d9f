.cloud { fill: #fff; opacity: 0.6; }

.tree line { stroke: #5b4632; stroke-width: 2; }
.tree ellipse { fill: #2f6b4f; stroke: #24543e; }

.tank, .dish circle { fill: #23292f; }
.parapet { fill: #4b4540; }
.window { fill: #22343f; opacity: 0.75; }

.guys { fill: none; stroke: #39434b; stroke-width: 0.7; }
.mast { stroke: #39434b; stroke-width: 3; stroke-linecap: round; }
.dish { stroke: #2b343b; stroke-width: 1.3; stroke-linejoin: round; }
.bowl { fill: #c7d0d6; }
.face { fill: #fff; }
.feed { fill: none; stroke-width: 1; }
