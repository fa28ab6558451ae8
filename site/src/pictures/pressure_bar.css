.pressure {
  display: flex;
  flex-wrap: wrap;
  align-items: baseline;
  justify-content: space-between;
  gap: 0.25rem 1rem;
}

p { color: var(--soft-ink); }

strong {
  margin-left: 0.3rem;
  color: var(--water);
  font-size: 1.45em;
  font-variant-numeric: tabular-nums;
}

strong.shut { color: var(--soft-ink); }

/* The losses eat the bar from its right end, so their names are listed from the right too. */

ul {
  display: flex;
  flex-direction: row-reverse;
  gap: 1em;
  margin: 0 0 0 auto;
  padding: 0;
  list-style: none;
}

li { margin: 0; color: var(--tone); font-size: 0.9em; white-space: nowrap; }

.track {
  display: flex;
  width: 100%;
  height: 1.35em;
  overflow: hidden;
  border-radius: 5px;
  background: var(--night);
}

.track div { flex: none; transition: width 0.7s ease; }
.left { background: linear-gradient(#8fe0fc, #35b1e4); }

.lost {
  background: repeating-linear-gradient(135deg, var(--tone) 0 2px, transparent 2px 6px);
  box-shadow: inset 0 0 0 1px var(--tone);
}

.to-pump { --tone: #ff8a7a; }
.to-tee { --tone: #ffb866; }
.to-riser { --tone: #eadf8c; }
.to-tip { --tone: #f2a3d6; }

@media (max-width: 860px), (max-height: 520px) {
  .pressure { gap: 0.15rem 0.4rem; font-size: 0.72rem; }
  ul { gap: 0.5em; }
  strong { margin: 0; font-size: 1.2em; }
}
