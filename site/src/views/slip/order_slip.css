/* As in slip.css, a finger's controls keep the slip's size of text. */
select, button { font-size: inherit; }

/* The padding at its other end is the arrow's place. */
select { padding-inline-start: 0.4rem; }

/* A figure that grew onto a new line would move the plate on a phone, in the middle of a stroke. */
.amount { display: inline-block; width: 6em; white-space: nowrap; font-variant-numeric: tabular-nums; }

.warmth { display: flex; }
.warmth button { flex: 1; }

/* If the slip is too tall, the rest of it scrolls under "Send it out". */
.send { position: sticky; bottom: 0; z-index: 1; }

/* Where room is short, the order does without the map. */
@media (max-height: 520px), (orientation: portrait) {
  :global(.slip.with-order .map) { display: none; }
}

/* In a grid, "Send it out" couldn't leave its own row, so here the slip is one plain column. */
@media (orientation: landscape) {
  :global(.slip.with-order) { display: flex; flex-direction: column; scroll-padding-bottom: 3.5rem; }
  :global(.slip.with-order > *) { flex: none; }
}

/* The rows are the heading and the menu of lines, the order and the warmth, and then the buttons.
   "Send it out" spans all three and sits in the last, so that it can ride up over the others. */
@media (orientation: portrait) {
  :global(.slip.with-order) { grid-template-rows: auto auto minmax(var(--control-height), auto); }
  h2 { grid-area: 1 / 1; font-size: 0.85rem; }
  select { grid-area: 1 / 2; }
  .order { grid-area: 2 / 1; gap: 0.15rem; font-size: 0.7rem; line-height: 1.15; }
  .order :global(li) { gap: 0.25rem; }
  .warmth { grid-area: 2 / 2; }
  .send { grid-area: 1 / 1 / 4; align-self: end; bottom: -0.4rem; }
  .choices { grid-column: 2; }

  /* A long order would push the buttons out of sight, so they all go beside it. */
  .order.long { grid-row-end: 5; }
  .order.long ~ .send { grid-column: 2; }
}
