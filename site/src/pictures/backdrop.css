.paints { position: absolute; width: 0; height: 0; }
.star { fill: #fff; opacity: 0.45; }
.far-shore { fill: #6f5a7e; opacity: 0.65; }
.near-shore { fill: #3a3a60; }
.crane { fill: none; stroke: #3a3a60; stroke-width: 2.2; stroke-linejoin: round; }
.window { fill: #ffd591; }

.ripples {
  stroke: #b5cbe8;
  stroke-width: 1.4;
  stroke-linecap: round;
  opacity: 0.12;
}
