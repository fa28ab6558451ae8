text { font-size: var(--label); text-anchor: middle; }
.water { fill: #153450; }
.ring { fill: none; stroke: #b5cbe8; opacity: 0.12; }
.side { fill: #7f9ab8; letter-spacing: 0.25em; }
.ghost { fill: #ffffff0d; stroke: #cfe6f7; stroke-width: 0.35; stroke-dasharray: 1.4 1.2; }
.ghost-sample { fill: #ffffff0d; stroke: #cfe6f7; stroke-width: 2; stroke-dasharray: 6 5; }
.deck { fill: #59616f; stroke: #d8392f; stroke-width: 1.8; stroke-linejoin: round; }
.cabin { fill: #efe6dc; }
.roof { fill: #d8392f; }
.funnel { fill: #1b2233; stroke: #d8392f; stroke-width: 0.6; }
.cannon { fill: #dfe6ee; }
.recoil { color: var(--brass); }

/* One arrow can lie along the other, so each shares a color with its own figure. */
[data-outlet="stern"] .recoil { color: #7ee6cf; }

.turn, .turn-sample { color: #f2a3d6; }
line, .arc { fill: none; stroke: currentColor; stroke-width: 9; stroke-linecap: round; }
.head { fill: currentColor; }

.recoil text, .key text {
  fill: currentColor;
  stroke: var(--night);
  stroke-width: 5;
  stroke-linejoin: round;
  paint-order: stroke;
  font-size: calc(var(--label) + 5px);
  font-weight: 700;
  dominant-baseline: central;
}

.key text { font-weight: 400; text-anchor: start; }
