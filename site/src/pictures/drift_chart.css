text { font-size: var(--label); }
.water { fill: #153450; }
.ring { fill: none; stroke: #b5cbe8; opacity: 0.12; }
.side { fill: #7f9ab8; letter-spacing: 0.25em; text-anchor: end; }
.gust { fill: none; stroke: var(--wind); stroke-width: 2.5; stroke-linecap: round; opacity: 0.25; }
.landing { fill: #f4fdff; }
.still-air { fill: none; stroke: var(--water); stroke-width: 3.5; }
.still-air polyline { stroke-dasharray: 12 10; }

.still-air text {
  fill: var(--water);
  stroke: var(--night);
  stroke-width: 5;
  stroke-linejoin: round;
  paint-order: stroke;
  font-size: calc(var(--label) + 5px);
  text-anchor: middle;
  dominant-baseline: central;
}
