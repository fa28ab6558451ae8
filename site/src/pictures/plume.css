polyline { fill: none; stroke: #f4fdff; stroke-linecap: round; stroke-linejoin: round; }
.mist { fill: #bfeaff; opacity: 0.13; }
.body { fill: #dff6ff; opacity: 0.4; }
.core { opacity: 0.85; }

/* Each pattern is 24 feet long, so that the animation loops without a jump. */
.drops { animation: fly 0.45s linear infinite; opacity: 0.8; }
.drops-0 { stroke-dasharray: 3 4 0.3 5 1 3 0.2 7.5; }
.drops-1 { stroke-dasharray: 0.3 3 1.5 6 0.2 2 0.4 10.6; animation-duration: 0.52s; }
.drops-2 { stroke-dasharray: 0.2 2.3 0.2 4 2 8 0.3 7; animation-duration: 0.6s; }

.foam { fill: #e6f8ff; opacity: 0.55; }

.splash circle {
  fill: #eefaff;
  opacity: 0.45;
  transform-box: fill-box;
  transform-origin: center;
  animation: billow 1s ease-out infinite;
}

@keyframes fly { from { stroke-dashoffset: 0; } to { stroke-dashoffset: -24; } }

@keyframes billow {
  from { opacity: 0.85; transform: scale(0.4); }
  to { opacity: 0; transform: translateY(-5px) scale(1.3); }
}
