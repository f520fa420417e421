@import "stet/look";
@palette { color: #1f3056; gray: warm }

:root {
  color-scheme: light;
  --navy: #1a2747;
  --claret: #9c1c3c;
  --brass: #c9a351;
  --paper: #faf4e3;
  --radius: 4px;
  --font-heading: "Iowan Old Style", "Palatino Linotype", Palatino, Georgia, serif;
}

.carrot { --sauce: #f07a10; }
.pea { --sauce: #74ad28; }
.beet { --sauce: #8c0a3c; }
.cream { --sauce: #cdb98a; }
.gravy { --sauce: #63280b; }
.oil { --sauce: #3f7406; }
.butter { --sauce: #efc63c; }

html, body { margin: 0; height: 100%; overflow: hidden; background: #adbfca; }
main > canvas { position: fixed; inset: 0; width: 100%; height: 100%; touch-action: none; -webkit-tap-highlight-color: transparent; }

/* The pointer goes through to the canvas everywhere but on a control. */
main {
  display: grid;
  height: 100dvh;
  grid-template:
    "window window window" clamp(5rem, 20vh, 13rem)
    "spoons stage slip" minmax(0, 1fr)
    "spoons utensils slip" minmax(4.5rem, auto)
    / clamp(11rem, 18vw, 17rem) minmax(0, 1fr) clamp(15.5rem, 21vw, 19rem);
  pointer-events: none;
  user-select: none;
}

main > :is(div, header, aside) { position: relative; }
canvas, button, select, dialog { pointer-events: auto; }

/* The title is a brass plaque on the window sill. */
#wall { grid-area: window; display: flex; align-items: end; justify-content: center; gap: 0.5rem; margin: 0; }

#wall > * {
  margin: 0;
  color: #2b1608;
  background: linear-gradient(#f0d48a, var(--brass) 60%, #a47c2e);
  border-radius: 3px;
  box-shadow: 0 1px 4px #000a;
}

#wall button { flex: none; width: 2rem; height: 1.7rem; min-height: 0; }

h1 {
  padding: 0 1.2em;
  font: small-caps 600 clamp(0.85rem, min(2.1vh, 4vw), 1.2rem) / 1.7rem var(--font-heading);
  letter-spacing: 0.09em;
}

/* A notice lies over the scenery, where it covers nothing else and moves nothing. */
.notice {
  grid-area: window;
  place-self: start center;
  position: relative;
  width: auto;
  margin: 0.25rem;
  padding: 0.15rem 0.6rem;
  font-size: 0.8rem;
  line-height: 1.2;
  box-shadow: 0 1px 4px #000a;
}

/* The GPU draws a plate in #plate, another in #sent, and a glass and a saucer in #setting. */
.stage {
  grid-area: stage;
  container-type: size;
  display: flex;
  align-items: center;
  justify-content: space-evenly;
}

#setting { grid-area: spoons; margin-left: 1.5rem; }
.stage figure { margin: 0; }
.stage .alert { position: absolute; width: auto; }
#plate, #sent { width: 93cqmin; aspect-ratio: 1; }

/* The canvas fills the window, so its focus is shown on the plate. */
canvas:focus-visible { outline: none; }
canvas:focus-visible ~ .stage #plate { border-radius: 50%; outline: 3px solid var(--navy); outline-offset: 3px; }
canvas:not(:focus-visible) ~ .stage .keys { display: none; }
.keys { position: absolute; bottom: 0; margin: 0; padding: 0 0.6rem; font-size: 0.8rem; color: var(--paper); background: var(--navy); border-radius: 1rem; }

.delivered .stage { grid-area: spoons / spoons / utensils / utensils; }
.delivered :is(#plate, #sent) { width: min(43cqw, 76cqh); }
figcaption { margin-top: 6cqmin; font: italic 1.25rem var(--font-heading); text-align: center; color: var(--navy); }

dialog {
  --background: var(--paper);
  --card: var(--paper);
  --row-background: var(--paper);
  width: min(38rem, 94vw);
  max-width: none;
  color: var(--navy);
  background: var(--paper);
}

/* A sheet scrolls to whatever has the focus, so its heading takes that if no control is beside it. */
dialog h2 { font: italic 600 1.3rem var(--font-heading); outline: none; }
dialog dl.shortcuts { display: block; columns: 10rem; column-gap: 1.5rem; }
dialog dl.shortcuts > * { break-inside: avoid; }

/* In a narrow window, the utensils need the room under the spoons too. */
@media (max-width: 880px) and (orientation: landscape) {
  main {
    padding-bottom: 0.4rem;
    grid-template-areas: "window window window" "spoons stage slip" "utensils utensils slip";
    grid-template-rows: clamp(5rem, 20vh, 13rem) minmax(0, 1fr) auto;
  }
}

/* The sill has three buttons and the title to hold. */
@media (max-width: 380px) {
  #wall { gap: 0.3rem; }
  h1 { padding: 0 0.5em; letter-spacing: 0.04em; white-space: nowrap; }
}

/* On a phone that's held upright, everything goes in one column. */
@media (orientation: portrait) {
  main {
    grid-template:
      "window" clamp(4.5rem, 12vh, 10rem)
      "stage" minmax(var(--least-stage, 7rem), 1fr)
      "spoons" auto
      "utensils" auto
      "slip" minmax(0, auto)
      / minmax(0, 1fr);
  }

  #setting { display: none; }
  .delivered { --least-stage: 10rem; }
  .delivered .stage { grid-area: stage; }
  figcaption { font-size: 1rem; }
}
