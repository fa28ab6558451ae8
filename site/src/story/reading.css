section {
  display: flex;
  flex-direction: column;
  justify-content: center;
  gap: 0.95rem;
  min-height: 88svh;
  padding: 2rem clamp(1.25rem, 3vw, 3.5rem);
  opacity: 0.55;
  transition: opacity 0.4s;
}

section:first-of-type { min-height: 100svh; }
section:last-of-type { min-height: 130svh; padding-bottom: 32svh; }
section.current { opacity: 1; }
section > :global(p:not([class])) { color: #d5dce6; font-size: 1.06rem; line-height: 1.58; }
h2 { margin-top: -0.4rem; font-size: 2.1rem; line-height: 1.1; }

nav {
  position: absolute;
  top: 1rem;
  right: 0.6rem;
  display: grid;
  border-radius: 1rem;
  background: #0a1524a6;
}

a { display: grid; place-items: center; width: 1.5rem; height: 1.5rem; }

a::before {
  content: "";
  width: 6px;
  height: 6px;
  border-radius: 50%;
  background: #fff6;
  transition: scale 0.3s;
}

a:hover::before, a[aria-current="true"]::before { background: var(--brass); scale: 1.7; }

@media (max-width: 860px) and (orientation: portrait) {
  section { justify-content: start; min-height: 62svh; padding-top: 1.25rem; }
  section:first-of-type, section:last-of-type { min-height: 62svh; padding-bottom: 2rem; }
}

@media (max-width: 860px), (max-height: 520px) {
  h2 { font-size: 1.6rem; }
  nav { display: none; }
}
