@import "stet/look";

@palette { color: #5ccdf5 }

/* The whole page is set at dusk, so it has no light theme. */
:root {
  --night: #0a1524;
  --panel: #111f33;
  --line: #293c57;
  --ink: #f1ece4;
  --soft-ink: #a9b8cc;
  --water: #5ccdf5;
  --brass: #f2bd5b;
  --loss: #ff8a6b;
  --good: #74e0a5;
  --wind: #c8f0b4;
  --font-size: 16px;
  --font-heading: "Iowan Old Style", Charter, Georgia, "Liberation Serif", serif;
}

body { background: var(--night); }
main { --border: var(--line); color: var(--ink); background: var(--night); }
h1, h2, h3 { margin: 0; font-family: var(--font-heading); font-weight: 400; }
p { margin: 0; }

.eyebrow {
  color: var(--brass);
  font-size: 0.78rem;
  font-weight: 700;
  letter-spacing: 0.14em;
  text-transform: uppercase;
}

strong { color: var(--water); }
strong.brass { color: var(--brass); }
strong.cost { color: var(--loss); white-space: nowrap; }

.hint { color: var(--soft-ink); font-size: 0.9rem; }

/* A finding keeps its height as its words change, so that the controls near it stay put. */
.finding[role="status"] { min-height: 3lh; }

.finding {
  padding-left: 0.9rem;
  border-left: 3px solid var(--brass);
  line-height: 1.5;
  align-content: center;
}

.report {
  display: flex;
  align-items: center;
  justify-content: space-between;
  gap: 1rem;
  min-height: 2lh;
  font-size: max(1.08em, 0.8rem);
  line-height: 1.35;
}

.report button { flex: none; }
.aimable { cursor: crosshair; touch-action: none; }

/* Text in a picture is scaled with it, so a small picture needs larger labels. */
.picture {
  --label: 19px;
  display: block;
  width: 100%;
  height: 100%;
  user-select: none;
  animation: appear 0.5s;
}

@media (max-width: 600px), (max-height: 520px) {
  .picture { --label: 28px; }
}

@keyframes appear { from { opacity: 0; } }

@media (prefers-reduced-motion: reduce) {
  * { animation: none !important; transition: none !important; }
}
