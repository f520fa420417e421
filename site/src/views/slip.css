.slip {
  --map-height: clamp(3.5rem, 15vh, 8rem);
  grid-area: slip;
  align-self: center;
  display: grid;
  gap: 0.65rem;
  max-height: calc(100% - 1rem);
  margin-right: 1.25rem;
  padding: 1.1rem;
  overflow-y: auto;
  scrollbar-width: thin;
  font-size: var(--font-size);
  color: var(--navy);
  background: var(--paper);
  outline: 1px solid var(--brass);
  outline-offset: -6px;
  box-shadow: 3px 6px 14px #10182855;
  pointer-events: auto;
}

h2, p, blockquote, ul { margin: 0; padding: 0; border: 0; }
h2 { font: italic 1.05rem var(--font-heading); }
ul { display: grid; gap: 0.3rem; list-style: none; }

/* For a finger, the look has taller controls and larger text. The slip only has room for the first. */
.slip :global(:is(select, .warmth button, .send, .choices > button)) { font-size: inherit; }

/* The padding at its other end is the arrow's place. */
select { padding-inline-start: 0.4rem; }

.checks li { display: flex; align-items: center; gap: 0.45rem; color: #5c6270; }
.checks li.met { color: #1d5b33; }
.checks small { display: block; font-size: 0.85em; line-height: 1.25; color: inherit; }

/* A figure that grew onto a new line would move the plate on a phone, in the middle of a stroke. */
.amount { display: inline-block; width: 6em; white-space: nowrap; font-variant-numeric: tabular-nums; }

.warmth { display: flex; }
.warmth button, .choices > :global(button) { flex: 1; }
.choices { display: flex; gap: 0.5rem; }
.choices > :global(button) { padding-inline: 0.4rem; }

.stretch { font: italic 1.25rem var(--font-heading); text-align: center; }
.lean { text-align: center; font-variant-numeric: tabular-nums; }

.score { font-size: 2rem; text-align: center; }
blockquote { font: italic 1.1rem/1.35 var(--font-heading); text-align: center; color: inherit; }
cite { font-size: 0.85rem; font-style: normal; }
cite::before { content: "— "; }
.reception { font-size: 0.8rem; line-height: 1.25; text-align: center; color: #5c6270; }
.entered { font-weight: 600; color: #1d5b33; }

.outcomes li {
  display: flex;
  justify-content: space-between;
  padding-bottom: 6px;
  font-size: 0.8rem;
  background: linear-gradient(90deg, var(--sauce) var(--held), #e4dcc6 0) bottom / 100% 5px no-repeat;
}

@media (max-height: 520px) {
  .slip { gap: 0.4rem; padding: 0.8rem; }
  .slip:has(.order) :global(.map), .outcomes { display: none; }
}

/* A long order scrolls under "Send it out". In a grid, the button can't leave its own rows. */
.send { position: sticky; bottom: 0; z-index: 1; }

@media (orientation: landscape) {
  .slip:has(.order) { display: flex; flex-direction: column; scroll-padding-bottom: 3.5rem; }
  .slip:has(.order) > :global(*) { flex: none; }
}

@media (max-aspect-ratio: 1) {
  .slip {
    --map-height: 4.5rem;
    grid-template-columns: 1fr 1fr;
    grid-auto-flow: dense;
    align-items: center;
    gap: 0.4rem 0.6rem;
    max-height: calc(100% - 0.8rem);
    margin: 0.4rem;
    padding: 0.8rem;
    font-size: 0.8rem;
  }

  .slip :global(button) { padding-inline: 0.4rem; font-size: 0.8rem; }
  .slip:has(.order) :global(.map) { display: none; }
  .slip:has(.order) h2 { grid-area: 1 / 1; font-size: 0.85rem; }
  .lean + button { grid-column: 1 / -1; }
  .order { grid-area: 2 / 1; gap: 0.15rem; font-size: 0.7rem; line-height: 1.15; }
  .order li { gap: 0.25rem; }
  .slip:has(.order) { grid-template-rows: auto auto minmax(var(--control-height), auto); }
  select { grid-area: 1 / 2; }
  .warmth { grid-area: 2 / 2; }
  .send { grid-area: 1 / 1 / 4; align-self: end; bottom: -0.4rem; }
  .send + .choices { grid-column: 2; }
  .order:has(li:nth-child(5)) { grid-row-end: 5; }
  .order:has(li:nth-child(5)) ~ .send { grid-column: 2; }
  .score { font-size: 1.5rem; }
  blockquote { font-size: 0.95rem; }
  .slip:has(.score) :is(.score, blockquote, .reception, .choices) { grid-column: 1 / -1; }
}
