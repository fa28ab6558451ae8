footer {
  display: block;
  max-width: 78rem;
  margin: 0 auto;
  padding: 6rem clamp(1.25rem, 4vw, 3.5rem) 5rem;
}

h2 { margin-top: 0.5rem; font-size: clamp(2rem, 4vw, 3rem); }
h3 { margin-bottom: 0.5rem; font-size: 1.45rem; }
div p { margin-bottom: 0.8rem; color: #c3cfdf; line-height: 1.55; }

.lessons {
  display: grid;
  grid-template-columns: repeat(3, 1fr);
  gap: 1.5rem 3rem;
  margin: 2.5rem 0 3.5rem;
}

.lessons div { padding-top: 1rem; border-top: 2px solid var(--brass); }
.reference { display: grid; grid-template-columns: repeat(3, minmax(0, 1fr)); gap: 2.5rem 3rem; }
.reference > :first-child { grid-column: 1 / -2; }
.reference :global(:is(table, thead, tbody, tr, th, td, div)) { background: none; }
.formula { color: var(--water); font-family: var(--font-heading); font-size: 1.2rem; }

@media (max-width: 860px) {
  .lessons, .reference { grid-template-columns: minmax(0, 1fr); }

  .reference :global(:is(th, td, th button)) {
    padding-inline: 0.2rem;
    font-size: 0.8rem;
    white-space: normal;
  }
}
