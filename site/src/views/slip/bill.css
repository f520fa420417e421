.score { font-size: 2rem; text-align: center; }
blockquote { font: italic 1.1rem/1.35 var(--font-heading); text-align: center; color: inherit; }
cite { font-size: 0.85rem; font-style: normal; }
cite::before { content: "— "; }
.reception { font-size: 0.8rem; line-height: 1.25; text-align: center; color: #5c6270; }
.entered { font-weight: 600; color: #1d5b33; }
.checks small { display: block; font-size: 0.85em; line-height: 1.25; color: inherit; }

.outcomes li {
  display: flex;
  justify-content: space-between;
  padding-bottom: 6px;
  font-size: 0.8rem;
  background: linear-gradient(90deg, var(--sauce) var(--held), #e4dcc6 0) bottom / 100% 5px no-repeat;
}

@media (max-height: 520px) {
  .outcomes { display: none; }
}

/* The checks and the outcomes go side by side, and all else across both columns. */
@media (orientation: portrait) {
  .score { font-size: 1.5rem; }
  blockquote { font-size: 0.95rem; }
  .score, blockquote, .reception, .choices { grid-column: 1 / -1; }
}
