.lane { animation: appear 0.8s; }
.arc { fill: none; stroke: #cfe6f7; stroke-width: 1.3; stroke-dasharray: 2 5; opacity: 0.5; }
line { stroke: #4f87ad; }
text { fill: #c3cfdf; font-size: var(--label); dominant-baseline: central; }
.fitted line { stroke: var(--brass); }
.fitted text { fill: var(--brass); font-weight: 700; }

/* At a phone's larger type, a flow in liters would run into its tip. */
.in-liters text { font-size: min(var(--label), 25px); }
