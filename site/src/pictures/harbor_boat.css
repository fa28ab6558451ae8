.wash { fill: #0a1c30; fill-opacity: 0.4; stroke: #cfe6f7; stroke-opacity: 0.25; stroke-width: 2; }
.mast { stroke: #d9d5d6; stroke-width: 0.3; }
.cannon { stroke-width: 5.5; stroke-linecap: round; }
