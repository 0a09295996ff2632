.welcome, ul { display: flex; flex-direction: column; gap: 1rem; }
.lead { font-size: 1.1rem; line-height: 1.35; }
.scoring { color: var(--dim); }

ul { gap: 0.8rem; margin: 0; padding: 0; list-style: none; }

li { --lid: #dcae72; --side: #a5773f; position: relative; margin: 0; padding-left: 2.9rem; color: #c4cbe0; line-height: 1.4; }
li.live { --lid: var(--live); --side: #1f9c82; }
li.garbage { --lid: #6b7289; --side: #474d61; }
li b { color: #fff; }

/* This is a small copy of a box on the floor. */
li:not(.dashed)::before {
  content: "";
  position: absolute;
  top: 0.2rem;
  left: 0;
  width: 2rem;
  height: 2rem;
  border-bottom: 5px solid var(--side);
  border-radius: 5px;
  background: linear-gradient(#fff4 0 0) center / 7px 100% no-repeat var(--lid);
}

.dashed svg { position: absolute; top: 0.2rem; left: 0; width: 2.5rem; fill: none; stroke: #cdd6f0; stroke-width: 2; stroke-linejoin: round; }

/* The floor keeps its own colors when they're forced, so the copies of its boxes have to as well. */
@media (forced-colors: active) {
  li::before { forced-color-adjust: none; }
  .dashed svg { stroke: CanvasText; }
}
