.box { --lid: var(--box-lid); --side: var(--box-side); }
.box .shadow { fill: #000; opacity: 0.35; }
.box .side { fill: var(--side); }
.box .lid { fill: var(--lid); }
.box .tape { fill: #fff; opacity: 0.22; }
.box text, .label text { fill: #22150a; font-size: 19px; font-weight: 700; letter-spacing: -0.5px; }

.arrow { color: var(--arrow); }
.arrow > g, .chain-arrow > g { fill: currentColor; }
.arrow.from-root { color: var(--live); }
.shaft { stroke: currentColor; stroke-width: 3.5; }

/* A dark edge shows which arrow is which where two cross. */
.arrow .casing { stroke: #1a2032; stroke-width: 10; }

/* A weak arrow differs by its shape alone, so that it needs no color to be told apart. */
.weak .shaft { stroke-width: 5; stroke-dasharray: 1; }
.weak .head { fill: #1a2032; stroke: currentColor; stroke-width: 3.5; stroke-linejoin: round; }

/* Light travels out from a root, and takes this long to cross each arrow. */
.box, .arrow { --pace: 0.11s; }
.needed, .struck, .on-top { --pace: 0.28s; }
.box .lid, .box .side, .box .aura, .box text { transition: all 0.25s calc(var(--step) * var(--pace)); }
.arrow { transition: color 0.25s calc((var(--step) - 0.5) * var(--pace)); }

.box .aura { fill: transparent; }
.box.live { --lid: var(--live-lid); --side: var(--live-side); }
.box.garbage { --lid: var(--garbage-lid); --side: var(--garbage-side); }
.box.garbage text { fill: #f0f2f8; }
.box.needed, .label { --lid: #ffd9de; --side: #e0687a; }
.box.struck, .label:last-child { --lid: var(--alarm); --side: #a51d36; --pace: 0s; }
.box.struck text, .label:last-child text { fill: #fff; }
.box.struck .body, .label:last-child text { rotate: 14deg; }
.box.needed .aura, .box.struck .aura { fill: rgb(255 77 103 / 0.3); }

.arrow.live { color: var(--live); }
/* A weak arrow's parts are gray at once, even while a new arrow would still be cooling. */
.arrow.garbage, .weak.garbage path { color: #79819b; }
.arrow.needed, .chain-arrow { color: var(--alarm); }
.arrow.needed .shaft, .chain-arrow .shaft { stroke-width: 6; }
.arrow.needed .head { stroke: #1a2032; stroke-width: 6; stroke-linejoin: round; paint-order: stroke; }

/* After a crash, the chain that needed the box has the floor to itself. */
:global(.crashed) :is(.arrow.live, .arrow.garbage, .live .body, .garbage .body) { opacity: 0.45; }

/* The chain's copy comes with the light. It has no dark edges, which could cut across a head. */
.on-top { pointer-events: none; }
.on-top > g { animation: reveal 0.25s calc((var(--step) - 0.5) * var(--pace)) backwards; }
.on-top .casing { display: none; }
.label text { stroke: var(--lid); stroke-width: 3; stroke-linejoin: round; paint-order: stroke; }

/* This hides the address that's painted under a box, which would show through a dimmed one. */
.box .base { fill: #1b2133; }

/* A new box drops in, and a new arrow shoots out from its tail. */
@media (prefers-reduced-motion: no-preference) {
  .box .body { animation: land 0.4s cubic-bezier(0.3, 0, 0.5, 1.4); }
  .arrow .shaft { stroke-dasharray: 1; animation: shoot 0.25s ease-out; }
  .arrow.weak .shaft { animation: reveal 0.25s ease-out; }
  .arrow .head { animation: arrive 0.3s ease-in; }
}

.arrow > g { animation: cool 1.6s ease-in; }

/* Arrows wait out a pause and its count unseen. If they were removed, they'd come back as new. */
:global(.stopped) .arrow { visibility: hidden; }
:global(.stopped) .arrow * { animation-play-state: paused; }

/* A mark's lights go out at once, or a quick count would show them fading. */
:global(.stopped) :is(.box *, .arrow) { transition: none; }

/* Any larger, and a box would land on a cross in the lane beside it. */
@keyframes land { from { opacity: 0; scale: 1.6; } }

@keyframes shoot { from { stroke-dashoffset: 1; } }
@keyframes arrive { from, 60% { opacity: 0; } }
@keyframes reveal { from { opacity: 0; } }
@keyframes cool { from { color: var(--amber); } }
