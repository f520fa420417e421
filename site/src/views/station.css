.spoons { grid-area: spoons; display: grid; align-content: center; gap: 0.5rem; padding: 1rem; }

.utensils { grid-area: utensils; display: grid; justify-items: center; gap: 0.2rem; padding-bottom: 0.5rem; }
.segmented { background: var(--paper); box-shadow: 2px 4px 10px #10182844; }
.hint { margin: 0; font: italic 0.95rem var(--font-heading); color: var(--navy); }
