.box { --lid: #dcae72; --side: #a5773f; }
.box .shadow { fill: #000; opacity: 0.35; }
.box .side { fill: var(--side); }
.box .lid { fill: var(--lid); }
.box .tape { fill: #fff; opacity: 0.22; }
.box text { fill: #22150a; font-size: 19px; font-weight: 700; letter-spacing: -0.5px; }

.arrow { color: #cdd6f0; fill: currentColor; }
.arrow.from-root { color: var(--live); }
.arrow .shaft { stroke: currentColor; stroke-width: 3.5; }

/* A dark edge shows which arrow is which where two cross. */
.arrow .casing { stroke: #1a2032; stroke-width: 10; }
