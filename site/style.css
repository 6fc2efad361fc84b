@import "stet/look";

@palette { color: #ffcf6b; gray: cool }

:root {
  --radius: 10px;
  --font-heading: "Iowan Old Style", "Palatino Linotype", Georgia, "Liberation Serif", serif;
  --night: #141b2b;
  --panel: rgb(255 255 255 / 0.055);
  --line: rgb(255 255 255 / 0.13);
  --quiet: #aebbcd;
  --gold: #ffcf6b;
  --water: #62cdea;
  --good: #8fe3a5;
  --bad: #ff9585;
}

html, body { margin: 0; background: var(--night) }
dialog { background: var(--night) }
dialog h2 { font-size: 1.6rem; font-weight: 500 }
h1, h2, h3, p { margin: 0 }
h1, h2 { font-family: var(--font-heading) }

.app {
  display: grid;
  grid-template: auto minmax(0, 1fr) / minmax(0, 1fr);
  height: 100dvh;
  background: radial-gradient(ellipse 70% 75% at 38% 42%, #3a5670, #22324a 55%, var(--night));
}

.top {
  display: flex;
  align-items: center;
  gap: 0.25rem;
  padding: 0.6rem 1.25rem;

  h1 { margin-inline-end: auto; font-size: 1.35rem; font-weight: 500; white-space: nowrap }
}

main {
  display: grid;
  grid-template: "stage intro" auto "stage panel" minmax(0, 1fr) / minmax(0, 1fr) 23rem;
  gap: 0.75rem 1rem;
  padding: 0 1.25rem 1rem;
}

main:has(.actions) { grid-template-areas: "stage intro" "stage actions" "stage panel"; grid-template-rows: auto auto minmax(0, 1fr) }
.actions { grid-area: actions; --gap: 0.4rem }

.intro {
  grid-area: intro;
  display: grid;
  gap: 0.2rem;

  h2 { font-size: 1.9rem; font-weight: 500; line-height: 1.15; overflow-wrap: anywhere }
  p { color: var(--quiet) }
  small { color: var(--gold); font-size: 0.72rem; letter-spacing: 0.08em; text-transform: uppercase }
}

.stage {
  grid-area: stage;
  gap: 0.3rem;
  display: grid;
  grid-template: "buttons map" minmax(0, 1fr) "strip strip" auto / auto minmax(0, 1fr);

  canvas { grid-area: map; width: 100%; height: 100%; touch-action: none; user-select: none }
  canvas:focus-visible { outline: 1px solid var(--quiet); outline-offset: -1px; border-radius: 14px }
  .grab { cursor: grab }
  .grabbing { cursor: grabbing }
}

/* These stay off the canvas, where they could cover a square or a ruler. */
.view-buttons { grid-area: buttons; place-self: start; display: grid; border-radius: 10px; background: var(--panel) }

.panel {
  grid-area: panel;
  display: flex;
  flex-direction: column;
  gap: 0.6rem;
  overflow-y: auto;
  font-variant-numeric: tabular-nums;

  section { padding: 0.7rem 1rem 0.8rem; border-radius: 14px; background: var(--panel) }

  h3 {
    margin-bottom: 0.55rem;
    color: var(--quiet);
    font-size: 0.72rem;
    letter-spacing: 0.08em;
    text-transform: uppercase;
  }
}

:where(.panel :is(ol, ul, dl, dd, li)) { margin: 0; padding: 0; list-style: none }

.good { color: var(--good) }
.bad { color: var(--bad) }

/* This keeps one height whatever it says, or the map would shift under the pointer. */
.controls {
  grid-area: strip;
  display: flex;
  align-items: center;
  gap: 0.25rem 1rem;
  height: 3.75rem;
  padding: 0.5rem 0.75rem 0.5rem 1rem;
  border-radius: 14px;
  background: var(--panel);

  p { flex: 1; font-size: 1rem; line-height: 1.2 }
  .row { --gap: 0.25rem; flex-wrap: nowrap }
}

.shifts {
  grid-column: 1 / -1;
  display: flex;
  align-items: center;
  padding: 0.2rem 0.3rem 0.2rem 1rem;
  border-radius: 14px;
  background: var(--panel);

  small { margin-inline-end: 0.3rem; color: var(--quiet) }
  .way { text-transform: capitalize }
  .rotate { margin-inline-start: auto }
}

/* A mouse drops a block by a click, and would lose its preview on the way to this button.
   It keeps its place, or the others would shift under the pointer. */
@media (hover: hover) {
  .controls .primary:disabled, canvas:hover ~ .controls .primary { visibility: hidden }
}

/* Below this, the buttons would leave the words too little room beside them. */
@media (width < 66rem) {
  .controls { flex-direction: column; height: 6.5rem; padding-inline: 0.5rem; text-align: center }
  .controls p { align-content: center }
  .controls .row { --gap: 0 }
  .workshop .controls { flex-direction: row; height: 4.4rem; padding: 0.2rem 0.3rem 0.2rem 0.8rem; text-align: start }
  .controls button:not(.icon) { padding-inline: 0.55rem }
  .shifts { padding-inline-start: 0.8rem }
  .shifts button { flex: auto; flex-direction: column; gap: 0; min-width: 2.75rem; height: 2.75rem; padding: 0 }
  .shifts .rotate { margin-inline-start: 0.3rem; padding-inline-start: 0.3rem; border-inline-start: 1px solid var(--line); border-radius: 0 10px 10px 0 }
}

@media (width < 52rem) {
  .app { height: auto; min-height: 100dvh }
  .top { padding-inline: 0.75rem }
  .top h1 { font-size: 1.1rem }
  main, main:has(.actions) { grid-template: "intro" auto "stage" auto "panel" 1fr / minmax(0, 1fr); padding-inline: 0.75rem }
  /* These share a row with the buttons that turn the map. */
  .actions { grid-area: stage; place-self: start end; z-index: 1 }
  .intro h2 { font-size: 1.5rem }
  main:has(.ending) .intro { opacity: 0 }
  .stage { grid-template: "buttons" "map" "strip" / minmax(0, 1fr); align-content: start }
  .view-buttons { grid-auto-flow: column }
  .stage canvas { width: calc(100% + 1.5rem); max-width: none; height: min(100vw, 75dvh); margin-inline: -0.75rem }
}

@media (width < 22rem) {
  .controls button:not(.icon) svg { display: none }
}
