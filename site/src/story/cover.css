header {
  position: relative;
  height: 100svh;
  min-height: max(32rem, 44vw);
  content-visibility: auto;
}

header > svg { position: absolute; inset: 0; width: 100%; height: 100%; }
div { position: relative; display: grid; gap: 1.1rem; justify-items: start; padding: 9svh 7vw 0; }
h1 { font-size: clamp(3rem, min(8vw, 13svh), 7.5rem); line-height: 0.98; letter-spacing: -0.02em; }
em { color: var(--water); }
h1 + p { max-width: 27rem; font-size: 1.2rem; line-height: 1.5; }
.row { --gap: 1.1rem 1.5rem; }

/* In a short window the switch is against the sunset, where its words would be faint. */
.row :global(label) { padding: 0.15rem 0.6rem; border-radius: 6px; background: #0a1524a6; }
