.order { min-height: 3lh; line-height: 1.5; }
.order b { color: var(--brass); }
.done { color: var(--good); }
.number { display: inline-flex; align-items: center; gap: 0.2rem; }

/* The tabs share out their row, so that all seven fit on a phone. */
.drills { gap: 0; }
.drills :global([role="tab"]) { flex: 1; justify-content: center; min-width: 0; padding-inline: 0; }

/* There's room for the longest remark, so that the picture keeps its size during a drag. */
.report { min-height: 4.1em; }
.report p { font-weight: 700; }
.report small { color: var(--soft-ink); font-size: 0.85em; }
.bars { display: grid; grid-template-columns: 1fr 1fr; gap: 1.5em; font-size: 0.8em; }
.bars :global(ul) { display: none; }

@media (max-width: 600px), (max-height: 520px) {
  .bars { display: none; }
  .report { min-height: 5.4em; }
}
