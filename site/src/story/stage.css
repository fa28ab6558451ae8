.figures {
  position: absolute;
  top: 1em;
  left: 1em;
  padding: 0.6em 1em 0.55em;
  border-radius: 0.7em;
  display: flex;
  gap: 1.8em;
  margin: 0;
  pointer-events: none;
  background: #0a1524d9;
}

dt { color: #c3cfdf; font-size: max(0.8em, 0.68rem); font-weight: 400; }

dd {
  margin: 0;
  font-size: 2em;
  font-weight: 700;
  font-variant-numeric: tabular-nums;
  line-height: 1.15;
  white-space: nowrap;
}

small { color: #c3cfdf; font-size: 0.52em; font-weight: 400; }
.sum { gap: 2.6em; }

.sum dd::before {
  position: absolute;
  margin-left: -0.95em;
  color: var(--soft-ink);
  font-weight: 400;
}

.sum div:nth-child(2) dd::before { content: "+"; }
.sum div:nth-child(3) dd::before { content: "="; }
.instruments { display: grid; gap: 0.6em; padding: 1em 1.75em 1.4em; background: var(--panel); }

@media (max-width: 1050px), (max-height: 520px) {
  .figures, .instruments { font-size: 0.6rem; }
}

/* In liters, the pump's flow can run to five digits. */
@media (max-width: 340px) {
  .sum { font-size: 0.55rem; }
}
