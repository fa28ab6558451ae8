.gust { fill: none; stroke: var(--wind); stroke-width: 2.5; stroke-linecap: round; opacity: 0.25; }
.landing { fill: #f4fdff; }

.still-air {
  color: var(--water);
  fill: none;
  stroke: currentColor;
  stroke-width: 3.5;
  text-anchor: middle;
}

.still-air polyline { stroke-dasharray: 12 10; }
