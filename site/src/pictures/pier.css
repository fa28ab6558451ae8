.pile { stroke: #2b2638; stroke-width: 1.5; stroke-linecap: round; }
.lamp-post { fill: none; stroke: #1f2238; stroke-width: 0.6; }
.rib { stroke: #0b1230; stroke-width: 0.4; opacity: 0.25; }
.bullseye { fill: #d8392f; stroke: #d8392f; }
.fire-out .bullseye { fill: #1c9d5f; stroke: #1c9d5f; }
.flame { animation: flicker 0.45s ease-in-out infinite alternate; }
.smoke { fill: #151726; opacity: 0; animation: rise 3.6s linear infinite; }

/* In a wind the smoke is a clue, so it's pale enough to see against the water. */
.windy .smoke { fill: #9a9db0; }
.fire-dying .smoke, .fire-out .smoke { fill: #e8eef5; }

/* The flames die down over the two seconds that a stream has to be held on them. */
.flames { transition: transform 0.5s; }
.fire-dying .flames { transform: scale(0.25); transition: transform 2s linear; }
.fire-out .flames { transform: scale(0); }

@keyframes flicker { to { transform: scale(0.9, 1.2) skewX(7deg); } }

@keyframes rise {
  20% { opacity: 0.35; }
  to { transform: translate(var(--lean-x), calc(var(--lean-y) - 24px)) scale(2.2); }
}
