.water { fill: #153450; }
.ring { fill: none; stroke: #b5cbe8; opacity: 0.12; }
.side { fill: #7f9ab8; font-size: var(--label); letter-spacing: 0.25em; text-anchor: middle; }
.flush-right { text-anchor: end; }

.caption {
  fill: currentColor;
  stroke: var(--night);
  stroke-width: 5;
  stroke-linejoin: round;
  paint-order: stroke;
  font-size: calc(var(--label) + 5px);
  dominant-baseline: central;
}

.deck { fill: #59616f; stroke: #d8392f; stroke-width: 1.8; stroke-linejoin: round; }
.cabin { fill: #efe6dc; }
.roof { fill: #d8392f; }
.funnel { fill: #1b2233; stroke: #d8392f; stroke-width: 0.6; }
.cannon { fill: #dfe6ee; }
.recoil { color: var(--brass); font-weight: 700; text-anchor: middle; }

/* One arrow can lie along the other, so each shares a color with its own figure. */
:global([data-outlet="stern"]) .recoil { color: #7ee6cf; }

line { fill: none; stroke: currentColor; stroke-width: 9; stroke-linecap: round; }
.head { fill: currentColor; }
