.vane { fill: var(--wind); stroke: var(--night); stroke-width: 5; stroke-linejoin: round; paint-order: stroke; }
text { font-size: calc(var(--label) + 5px); font-weight: 700; dominant-baseline: central; }
