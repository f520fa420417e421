.book { width: min(56rem, 94vw); }
header { display: flex; align-items: start; justify-content: space-between; gap: 0.75rem; }
h2, .total { margin: 0; }
.total { font-weight: 600; color: #8a6210; }

small { display: block; font-weight: normal; }
.passenger strong { font: italic 600 1rem var(--font-heading); }
.wanted span { white-space: nowrap; }
.best { display: flex; align-items: center; gap: 0.6rem; white-space: nowrap; }
.best small { white-space: normal; }
.best :global(.stars) { font-size: 1.2rem; }
canvas { flex: none; width: 6.5rem; height: 6.5rem; border-radius: var(--radius); }
.serve { display: flex; flex-wrap: wrap; gap: 0.4rem; }

/* On a phone that's held upright, a card's parts go one under another. */
@media (max-width: 520px) {
  .book :global(td) { flex-basis: 100%; }
}
