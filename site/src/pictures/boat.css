.red { fill: #d8392f; }
.bottom { fill: #3d1c2e; opacity: 0.5; }
.white { fill: #efe6dc; }
.dark { fill: #1b2233; }
.lit { fill: #ffce7a; }
.steel { fill: #b9c4d0; }
.brass { fill: var(--brass); }
.waterway { fill: var(--water); }
.porthole { fill: #ffce7a; stroke: #8d7f78; stroke-width: 0.22; }
.life-ring { fill: none; stroke: #f0703a; stroke-width: 0.6; }
.rigging { fill: none; stroke: #d9d5d6; stroke-width: 0.22; stroke-linecap: round; }
.rail { fill: none; stroke: #1b2233; stroke-width: 0.7; stroke-linecap: round; }
.standpipe { fill: none; stroke: #b9c4d0; stroke-width: 1.24; }

.name {
  fill: #fff3e6;
  font-size: 2.6px;
  font-weight: 700;
  letter-spacing: 0.5px;
  text-anchor: middle;
}
