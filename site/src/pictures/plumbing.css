path { fill: none; }
text { fill: var(--soft-ink); font-size: 0.8px; text-rendering: geometricPrecision; }
text:not([text-anchor]) { text-anchor: middle; }
.cutaway { fill: #101a2b; stroke: #7f2a2a; stroke-width: 0.25; }
.frame { stroke: #1a2840; stroke-width: 0.25; }
.engine { fill: #2c3c56; }
.wall { stroke: #b9c4d0; stroke-width: 1.24; }
.inside { stroke: #27496a; stroke-width: 0.8; transition: stroke 0.6s; }
.inside.flowing { stroke: #35b1e4; }

.current {
  stroke: #eafaff;
  stroke-width: 0.24;
  stroke-linecap: round;
  stroke-dasharray: 0.5 1.5;
  animation: flow 0.3s linear infinite;
}

.halo { fill: none; stroke: var(--brass); stroke-width: 2.2; opacity: 0; transition: opacity 0.6s; }
.halo.on { opacity: 0.7; }
.casing { fill: #1d78a8; stroke: #b9c4d0; stroke-width: 0.35; }
.hub { fill: var(--brass); }

.impeller {
  stroke: var(--brass);
  stroke-width: 0.24;
  stroke-linecap: round;
  animation: whirl 0.9s linear infinite;
}

.valve { fill: none; stroke: #ff6a55; stroke-width: 0.24; }
.valve.open { stroke: var(--good); }

@keyframes flow { to { stroke-dashoffset: -2; } }
@keyframes whirl { to { transform: rotate(1turn); } }
