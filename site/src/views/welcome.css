.welcome, ul { display: flex; flex-direction: column; gap: 1rem; }
.lead { font-size: 1.1rem; line-height: 1.35; }
.scoring { color: var(--dim); }

ul { gap: 0.8rem; margin: 0; padding: 0; list-style: none; }

li { --lid: var(--box-lid); --side: var(--box-side); position: relative; margin: 0; padding-left: 2.9rem; color: #c4cbe0; line-height: 1.4; }
li.live { --lid: var(--live-lid); --side: var(--live-side); }
li.garbage { --lid: var(--garbage-lid); --side: var(--garbage-side); }
li b { color: #fff; }

/* This is a small copy of a box on the floor. */
li:not(.dashed)::before {
  content: "";
  position: absolute;
  top: 0.2rem;
  left: 0;
  width: 2rem;
  height: 2rem;
  border-bottom: 5px solid var(--side);
  border-radius: 5px;
  background: linear-gradient(#fff4 0 0) center / 7px 100% no-repeat var(--lid);
}

.dashed svg { position: absolute; top: 0.2rem; left: 0; width: 2.5rem; fill: none; stroke: var(--arrow); stroke-width: 2; stroke-linejoin: round; }

/* The floor keeps its own colors when they're forced, so the copies of its boxes have to as well. */
@media (forced-colors: active) {
  li::before { forced-color-adjust: none; }
  .dashed svg { stroke: CanvasText; }
}
