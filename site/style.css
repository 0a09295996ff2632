@import "stet/look";
@import "./layouts.css";

@palette { color: #ffc53d; gray: cool }

:root {
  --night: #0c0f19;
  --panel: #131827;
  --dim: #939dbb;
  --live: #4fe3c1;
  --amber: #ffc53d;
  --alarm: #ff4d67;
  --mono: ui-monospace, "SF Mono", "Cascadia Mono", Menlo, Consolas, "DejaVu Sans Mono", monospace;

  /* The floor's colors, which the first screen's samples, the gauge and the listing share. */
  --box-lid: #dcae72;
  --box-side: #a5773f;
  --live-lid: var(--live);
  --live-side: #1f9c82;
  --garbage-lid: #6b7289;
  --garbage-side: #474d61;
  --scrap: #e6c08c;
  --arrow: #cdd6f0;
}

body, main { background: var(--night); }
h1, h2, p { margin: 0; }

svg text { font-family: var(--mono); text-anchor: middle; dominant-baseline: central; }

h1 { font-size: 1.7rem; font-style: italic; font-weight: 900; line-height: 1; letter-spacing: -0.03em; }
h1 small { display: block; margin-bottom: 0.2rem; color: var(--dim); font-size: 0.8rem; letter-spacing: 0; }
h1 em { color: var(--amber); }

button.primary { min-height: 2.9rem; border: 0; background: var(--amber); color: #221700; font-size: 1.05rem; font-weight: 700; }
button.primary:hover { background: #ffd666; }

/* A panel's button stays in view, or giving it the focus would scroll the words above it away. */
aside button.primary {
  position: sticky;
  bottom: -0.4rem;
  box-shadow: 0 0 0 0.4rem var(--panel), 0 0.5rem 0 0.4rem var(--panel);
}

/* The walls light up with the notice under the floor, for a player whose eyes are on the road. */
.stage:has(.alarm) .curb { animation: alarm 0.5s infinite alternate; }
.stage:has(.promotion) .curb { stroke: var(--amber); }

@keyframes alarm { to { stroke: var(--alarm); } }
