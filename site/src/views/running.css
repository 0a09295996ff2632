.running { display: flex; flex-direction: column; gap: 0.8rem; height: 100%; }

/* The glow reaches out past the words, without moving them. */
.level { margin: -0.2rem -0.5rem; padding: 0.2rem 0.5rem; border-radius: 4px; animation: announce 2s; }
.level p { min-height: 4.5em; margin-top: 0.4rem; color: #c4cbe0; }
h2 { font: 700 1.3rem var(--mono); }
h2 small { display: block; color: var(--amber); font: 600 0.7rem/2 var(--font-sans); letter-spacing: 0.12em; text-transform: uppercase; }
.hints p:not(.current) { display: none; }

.quota { display: flex; align-items: center; gap: 0.8rem; color: var(--dim); white-space: nowrap; }
.quota progress { flex: 1; }

/* The newest line is at the bottom, as in a terminal, and old ones slide out at the top. */
.listing {
  display: flex;
  flex: 1;
  flex-direction: column;
  justify-content: end;
  min-height: 0;
  margin: 0;
  padding: 0.5rem 0;
  overflow: hidden;
  border-radius: 8px;
  background: var(--night);
  list-style: none;
}

.listing li { display: flex; gap: 0.5rem; margin: 0; padding: 0.12rem 0.4rem; animation: announce 1s; }
.listing span, .listing code { padding: 0; border: 0; background: none; color: inherit; font: 0.78rem/1.5 var(--mono); }
.listing span { flex: none; min-width: 3ch; color: #6b7594; text-align: right; }

.allocate { color: var(--scrap); }
.link { color: var(--arrow); }
.unlink { color: #ff8798; }
.free { color: #6cb6ff; }
.comment { color: var(--dim); }

@keyframes announce { from { background: rgb(255 197 61 / 0.25); } }

/* Forced colors would drop the level's bar. */
@media (forced-colors: active) {
  .quota progress { forced-color-adjust: none; appearance: none; height: 0.6rem; border: 1px solid CanvasText; background: none; }
  .quota progress::-webkit-progress-bar { height: 100%; }
  .quota progress::-webkit-progress-value { height: 100%; background: CanvasText; }
  .quota progress::-moz-progress-bar { background: CanvasText; }
}
