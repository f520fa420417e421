.stretch { font: italic 1.25rem var(--font-heading); text-align: center; }
.lean { text-align: center; font-variant-numeric: tabular-nums; }

@media (orientation: portrait) {
  button { grid-column: 1 / -1; }
}
