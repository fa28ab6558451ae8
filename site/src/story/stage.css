.figures {
  position: absolute;
  top: 1em;
  left: 1em;
  padding: 0.6em 1em 0.55em;
  border-radius: 0.7em;
  display: flex;
  gap: 1.8em;
  margin: 0;
  pointer-events: none;
  background: #0a1524d9;
}

dt { color: #c3cfdf; font-size: max(0.8em, 0.68rem); font-weight: 400; }

dd {
  margin: 0;
  font-size: 2em;
  font-weight: 700;
  font-variant-numeric: tabular-nums;
  line-height: 1.15;
  white-space: nowrap;
}

small { color: #c3cfdf; font-size: 0.52em; font-weight: 400; }
.sum { gap: 2.6em; }

.sum dd::before {
  position: absolute;
  margin-left: -0.95em;
  color: var(--soft-ink);
  font-weight: 400;
}

.sum div:nth-child(2) dd::before { content: "+"; }
.sum div:nth-child(3) dd::before { content: "="; }
.instruments { display: grid; gap: 0.6em; padding: 1em 1.75em 1.4em; background: var(--panel); }

/* A picture with labels shrinks until the box lies within its headroom, which is the top 110 of its
   720. Its background still goes to the top of the stage. */
:global(.picture.labeled) {
  --foot-of-box: 5.7rem;
  align-self: end;
  height: min(100%, (100% - var(--foot-of-box)) * 720 / 610);
  overflow: visible;
  clip-path: inset(calc(-1 * var(--foot-of-box)) 0 0);
}

@media (max-width: 1050px), (max-height: 520px) {
  .figures, .instruments { font-size: 0.6rem; }
  :global(.picture.labeled) { --foot-of-box: 3.7rem; }
}

/* On a short phone the box is tighter, so that the picture hardly has to shrink. */
@media (max-width: 860px) and (max-height: 700px) and (orientation: portrait) {
  .figures { top: 0.4em; padding-block: 0.3em 0.15em; line-height: 1.2; }
  :global(.picture.labeled) { --foot-of-box: 2.75rem; }
}

/* In liters, the pump's flow can run to five digits. */
@media (max-width: 340px) {
  .sum { font-size: 0.55rem; }
}
