.ghost { fill: #ffffff0d; stroke: #cfe6f7; stroke-width: 0.35; stroke-dasharray: 1.4 1.2; }
.ghost-sample { fill: #ffffff0d; stroke: #cfe6f7; stroke-width: 2; stroke-dasharray: 6 5; }
.turn, .turn-sample { color: #f2a3d6; }
.arc { fill: none; stroke: currentColor; stroke-width: 9; stroke-linecap: round; }
