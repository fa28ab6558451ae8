.tips { display: grid; grid-template-columns: repeat(7, minmax(0, 1fr)); gap: 4px; }

.tips label {
  position: relative;
  display: flex;
  flex-direction: column;
  align-items: center;
  gap: 0.1rem;
  padding: 0.35rem 0 0.25rem;
  border: 1px solid var(--line);
  border-radius: 8px;
  background: var(--panel);
  color: var(--soft-ink);
  font-size: 0.85rem;
}

.tips label:hover { border-color: var(--soft-ink); }
.tips label:has(:checked) { border-color: var(--brass); background: #3a3423; color: var(--brass); }
.tips label:has(:focus-visible) { outline: 2px solid var(--water); outline-offset: 1px; }

.tips input {
  position: absolute;
  inset: 0;
  width: 100%;
  height: 100%;
  margin: 0;
  border-radius: 0;
  opacity: 0;
  cursor: pointer;
}

.tips svg { width: min(var(--tip-size, 2.3rem), 90%); }
.tips circle { fill: var(--night); stroke: currentColor; stroke-width: 3; }
.tips :checked + svg circle { fill: var(--water); }

.slider {
  display: flex;
  align-items: center;
  gap: 0.5rem;
  color: var(--soft-ink);
  font-size: 0.88rem;
}

.slider span { width: 3.4rem; }
.slider :global(input) { flex: 1; width: 0; height: 1.6rem; min-height: 0; margin: 0; }

.slider b {
  width: 6.4rem;
  color: var(--ink);
  font-variant-numeric: tabular-nums;
  text-align: right;
  white-space: nowrap;
}

.monitor {
  --tip-size: 1.3rem;
  display: grid;
  gap: 0.3rem;
  padding: 0.5rem 0.75rem 0.6rem;
  border: 1px solid var(--line);
  border-radius: 12px;
}

.monitor .tips label { gap: 0; padding: 0.2rem 0 0.05rem; }

.valve {
  display: flex;
  align-items: center;
  gap: 0.6rem;
  width: 100%;
  min-height: 1.7rem;
  color: var(--soft-ink);
  font-size: 0.88rem;
  cursor: pointer;
}

.valve b { margin-right: auto; color: var(--ink); font-size: 1rem; }
.shut .valve b { color: var(--soft-ink); }

.quarters { grid-template-columns: auto repeat(4, minmax(max-content, 1fr)); align-items: center; }
.quarters span { padding-right: 0.2rem; color: var(--soft-ink); font-size: 0.88rem; }
.monitor .quarters label { padding: 0.4rem 0.15rem; }
