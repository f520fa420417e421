.spoons {
  grid-area: spoons;
  display: grid;
  grid-auto-rows: minmax(0, 4.6rem);
  align-content: center;
  padding: 0.5rem 0 0.5rem 0.75rem;
}

.spoons button {
  display: grid;
  align-content: center;
  justify-content: start;
  justify-items: start;
  gap: 1.1rem;
  padding: 0 0 0 39%;
  line-height: 1.1;
  text-align: left;
  white-space: nowrap;
  color: var(--navy);
  background: none;
  border: 2px solid transparent;
  border-radius: 2.3rem;
}

.spoons button:hover { border-color: #ffffff88; }
.spoons button[aria-pressed="true"] { border-color: var(--navy); box-shadow: inset 0 0 0 2px var(--paper); }
.name { font: italic 600 1rem/1.1 var(--font-heading); }
small { color: inherit; font-size: 0.75rem; font-variant-numeric: tabular-nums; }


.utensils {
  grid-area: utensils;
  display: flex;
  flex-wrap: wrap;
  align-content: start;
  justify-content: center;
  gap: 0.2rem 0.5rem;
}

.segmented { background: var(--paper); box-shadow: 2px 4px 10px #10182844; }
.hint { width: 100%; margin: 0; text-align: center; font: italic 0.95rem var(--font-heading); color: var(--navy); }
