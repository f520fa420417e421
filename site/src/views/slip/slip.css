/* The paper, and what the order, the journey and the bill have in common. */
.slip {
  --map-height: clamp(3.5rem, 15vh, 8rem);
  grid-area: slip;
  align-self: center;
  display: grid;
  gap: 0.65rem;
  max-height: calc(100% - 1rem);
  margin-right: 1.25rem;
  padding: 1.1rem;
  overflow-y: auto;
  scrollbar-width: thin;
  font-size: var(--font-size);
  color: var(--navy);
  background: var(--paper);
  outline: 1px solid var(--brass);
  outline-offset: -6px;
  box-shadow: 3px 6px 14px #10182855;
  pointer-events: auto;
}

/* With :where, these give way to any rule of the order's, the journey's or the bill's. */
:global(:where(.slip :is(h2, p, blockquote, ul))) { margin: 0; padding: 0; border: 0; }
:global(:where(.slip h2)) { font: italic 1.05rem var(--font-heading); }
:global(:where(.slip ul)) { display: grid; gap: 0.3rem; list-style: none; }

.slip :global(.choices) { display: flex; gap: 0.5rem; }

/* For a finger, the look has taller controls and larger text. The slip only has room for the first. */
.slip :global(.choices > button) { flex: 1; padding-inline: 0.4rem; font-size: inherit; }

@media (max-height: 520px) {
  .slip { gap: 0.4rem; padding: 0.8rem; }
}

/* In an upright window, the slip lies along the bottom, in two columns. */
@media (orientation: portrait) {
  .slip {
    --map-height: 4.5rem;
    grid-template-columns: 1fr 1fr;
    grid-auto-flow: dense;
    align-items: center;
    gap: 0.4rem 0.6rem;
    max-height: calc(100% - 0.8rem);
    margin: 0.4rem;
    padding: 0.8rem;
    font-size: 0.8rem;
  }

  .slip :global(button) { padding-inline: 0.4rem; font-size: 0.8rem; }
}
