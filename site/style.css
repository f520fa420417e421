@import "stet/look";
@palette { color: #1f3056; gray: warm }

:root { color-scheme: light; }
html, body { margin: 0; height: 100%; overflow: hidden; }
canvas { position: fixed; inset: 0; width: 100%; height: 100%; touch-action: none; }

main { display: grid; grid-template: "spoons stage" 1fr "spoons tools" auto / 12rem 1fr; height: 100dvh; }
main > div { position: relative; }

.spoons { grid-area: spoons; display: grid; align-content: center; gap: 0.5rem; padding: 1rem; }
.tools { grid-area: tools; justify-self: center; margin: 1rem; }
.stage { grid-area: stage; container-type: size; display: grid; place-items: center; pointer-events: none; }
#plate { width: 92cqmin; aspect-ratio: 1; }
