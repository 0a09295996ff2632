@import "stet/look";

@palette { color: #ffc53d; gray: cool }

:root {
  --night: #0c0f19;
  --panel: #131827;
  --dim: #939dbb;
  --live: #4fe3c1;
  --amber: #ffc53d;
  --alarm: #ff4d67;
  --notice-height: 1.3rem;
  --mono: ui-monospace, "SF Mono", "Cascadia Mono", Menlo, Consolas, "DejaVu Sans Mono", monospace;
}

body, main { background: var(--night); }
h1, h2, p { margin: 0; }

svg text { font-family: var(--mono); text-anchor: middle; dominant-baseline: central; }

/* Whatever spills out is clipped, since a scroll bar that came and went would move the floor. */
main {
  display: grid;
  grid-template: "title gauges" auto "panel stage" minmax(0, 1fr) / clamp(18rem, 23vw, 22rem) minmax(0, 1fr);
  height: 100dvh;
  overflow: clip;
  outline: none;
}

main > h1 { grid-area: title; padding: 1.2rem 1.3rem 0.6rem; background: var(--panel); }
main > header { grid-area: gauges; display: flex; align-items: center; gap: 1.5rem; padding: 1.2rem 2.4rem 0; }
main > .stage { grid-area: stage; margin: 0.4rem; }
main > aside { grid-area: panel; overflow-y: auto; padding: 0.6rem 1.3rem 1.3rem; background: var(--panel); }

h1 { font-size: 1.7rem; font-style: italic; font-weight: 900; line-height: 1; letter-spacing: -0.03em; }
h1 small { display: block; margin-bottom: 0.2rem; color: var(--dim); font-size: 0.8rem; letter-spacing: 0; }
h1 em { color: var(--amber); }

button.primary { min-height: 2.9rem; border: 0; background: var(--amber); color: #221700; font-size: 1.05rem; font-weight: 700; }
button.primary:hover { background: #ffd666; }

/* A panel's button stays in view, or giving it the focus would scroll the words above it away. */
aside button.primary {
  position: sticky;
  bottom: -0.4rem;
  box-shadow: 0 0 0 0.4rem var(--panel), 0 0.5rem 0 0.4rem var(--panel);
}

/* The walls light up with the notice under the floor, for a player whose eyes are on the road. */
.stage:has(.alarm) .curb { animation: alarm 0.5s infinite alternate; }
.stage:has(.promotion) .curb { stroke: var(--amber); }

@keyframes alarm { to { stroke: var(--alarm); } }

/* On a tall screen the panel goes under the floor, and gives up its room during a run. */
@media (orientation: portrait) {
  main { grid-template: "title" auto "gauges" auto "stage" minmax(0, 1fr) "panel" auto / minmax(0, 1fr); }
  main > h1 { padding: 0.9rem 1rem 0.2rem; background: none; }
  main > header { gap: 0.6rem; padding: 0.6rem 0.8rem 0; }
  main > aside { max-height: 62dvh; padding: 0.8rem 1rem; }
  main.phase-title > header, main:not(.phase-title) > h1 { display: none; }

  /* The report leaves room to see the chain on the floor. */
  main.phase-over > aside { max-height: 45dvh; }

  /* The demo stays at full size, and plays on behind the first screen's words. */
  main.phase-title > .stage { grid-row: stage / panel; grid-column: 1; }
  main.phase-title > aside { z-index: 1; border-radius: 1rem 1rem 0 0; }
}

/* On an upright phone, the report gets just the room that the panel and the notice had in play. */
@media (orientation: portrait) and (max-width: 40rem) {
  main { --panel-height: 7.5rem; }
  main > aside { min-height: var(--panel-height); }
  main.phase-over > .stage { padding-bottom: 0; }
  main.phase-over > aside { height: calc(var(--panel-height) + var(--notice-height)); padding-block: 0 0.5rem; }
}

/* A window that's too narrow for the header scrolls sideways, so the buttons can still be reached. */
@media (orientation: landscape) and (max-height: 30rem), (orientation: landscape) and (max-width: 48rem) {
  main { grid-template-columns: 14rem minmax(0, 1fr); min-width: 30rem; }
  main > h1 { padding: 0.6rem 0.8rem 0; font-size: 1.2rem; }
  main > header { gap: 0.8rem; padding: 0.4rem 0.8rem 0; }
  main > aside { padding: 0.4rem 0.8rem 0.8rem; }
}

/* The narrowest header has two rows. gauges.css and toolbar.css ask the same question. */
@media (max-width: 27rem), (orientation: landscape) and (max-width: 41rem) {
  main > header { display: grid; grid-template-columns: minmax(0, 1fr) auto auto; gap: 0.1rem 0.6rem; }
}
