.spoons {
  grid-area: spoons;
  display: grid;
  grid-auto-rows: minmax(0, 4.6rem);
  align-content: center;
  padding: 0.5rem 0 0.5rem 0.75rem;
}

.spoons button {
  display: grid;
  align-content: center;
  justify-content: start;
  justify-items: start;
  gap: 1.1rem;
  padding: 0 0 0 39%;
  line-height: 1.1;
  text-align: left;
  white-space: nowrap;
  color: var(--navy);
  background: none;
  border: 2px solid transparent;
  border-radius: 2.3rem;
}

.spoons button:hover { border-color: #ffffff88; }
.spoons button[aria-pressed="true"] { border-color: var(--navy); box-shadow: inset 0 0 0 2px var(--paper); }
.name { font: italic 600 1rem/1.1 var(--font-heading); }
small { color: inherit; font-size: 0.75rem; font-variant-numeric: tabular-nums; }

/* Forced colors give every spoon a border, so the one that's picked needs a thicker one. */
@media (forced-colors: active) {
  .spoons button[aria-pressed="true"] { border-color: Highlight; box-shadow: inset 0 0 0 4px Highlight; }
}

.utensils {
  grid-area: utensils;
  container-type: inline-size;
  display: flex;
  flex-wrap: wrap;
  align-content: start;
  justify-content: center;
  gap: 0.2rem 0.5rem;
}

.segmented { background: var(--paper); box-shadow: 2px 4px 10px #10182844; }
.hint { width: 100%; margin: 0; text-align: center; font: italic 0.95rem var(--font-heading); color: var(--navy); }

@media (max-height: 600px) {
  .spoons small, .hint { display: none; }
  .spoons button { align-content: start; }
  .name, .segmented button { font-size: 0.8rem; }
  .segmented button { padding-inline: 0.4rem; }
}

/* The spoons stand upright in a row, with their names across the ends of their handles. */
@media (orientation: portrait) {
  .spoons { grid-template: 5.6rem / repeat(7, minmax(0, 4.5rem)); justify-content: center; padding: 0 0.25rem 0.4rem; }
  .spoons button { align-content: end; justify-content: center; padding: 0 0 0.2rem; white-space: normal; border-radius: 0.8rem; }
  .spoons small { display: none; }
  .name { padding: 0.1rem 0.2rem; font-size: 0.7rem; text-align: center; background: var(--paper); border-radius: 3px; }
  .segmented button { padding-inline: 0.4rem; font-size: 0.8rem; }
  .hint { font-size: 0.8rem; }
}

/* The utensils close up before they wrap, since a second row takes room from the plate. */
@container (width < 500px) {
  .segmented button { padding-inline: 0.4rem; }
}

@container (365px <= width < 400px) {
  .segmented button { padding-inline: 0.2rem; }
}

/* For a finger, the look's buttons are larger, so they close up sooner. */
@media (pointer: coarse) {
  @container (440px <= width < 580px) {
    .segmented button { padding-inline: 0.4rem; font-size: 0.8rem; }
  }
}
