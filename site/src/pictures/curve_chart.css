text { fill: var(--soft-ink); font-size: var(--label); text-anchor: middle; }
.beside { text-anchor: end; dominant-baseline: central; }
line { stroke: var(--line); }
polyline { fill: none; stroke-linecap: round; stroke-linejoin: round; }
.gives { stroke: var(--water); stroke-width: 5; }

.needs polyline {
  stroke: var(--brass);
  stroke-width: 1.5;
  opacity: 0.25;
  transition: opacity 0.3s;
}

.needs text { display: none; }
.fitted polyline { stroke-width: 5; opacity: 1; }
.fitted text { display: block; fill: var(--brass); font-weight: 700; }
.gives-name { fill: var(--water); font-weight: 700; text-anchor: end; }
.guides { fill: none; stroke: var(--ink); stroke-dasharray: 3 6; }
.crossing { fill: var(--ink); stroke: var(--night); stroke-width: 4; }

.summary {
  fill: var(--ink);
  stroke: #0d1b30;
  stroke-width: 7;
  paint-order: stroke;
  font-size: calc(var(--label) + 3px);
  font-weight: 700;
  text-anchor: start;
}
