.shadow { fill: none; stroke: #050c18; stroke-width: 5; stroke-linecap: round; opacity: 0.3; }
