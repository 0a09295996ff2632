/* Nothing here wraps, since the header's height places the floor. Only the window picks a layout. */
.gauges { display: flex; flex: 1; align-items: start; gap: 0.1rem clamp(0.9rem, 2.6vw, 2.4rem); margin: 0; }

dt { color: var(--dim); font-size: 0.7rem; font-weight: 600; letter-spacing: 0.12em; text-transform: uppercase; }
dd { margin: 0; font: 700 1.6rem/1.25 var(--mono); white-space: nowrap; }

.score { min-width: 5ch; }
.best, .streak dd { color: var(--dim); }
.streak.hot dd { color: var(--amber); }
.streak dd { background: linear-gradient(var(--amber) 0 0) left bottom / calc(var(--left) * 100%) 3px no-repeat; }

.memory { --fill: var(--box-lid); display: grid; flex: 1; grid-template-columns: minmax(0, auto) 1fr; align-items: baseline; }
.memory dt { overflow: hidden; text-overflow: ellipsis; }
.memory.low { --fill: var(--alarm); }
.sum { font-size: 0.8rem; font-weight: 400; text-align: right; }

.cells { display: flex; grid-column: 1 / -1; gap: 2px; height: 1.15rem; margin-top: 0.45rem; }
.cells span { flex: 1; border-radius: 2px; background: #222a40; transition: background 0.2s; }
.cells .red { background: #55202f; }
.cells .used { background: var(--fill); }

/* Forced colors would drop the bars. A free cell is too narrow to outline, so it gets two ends. */
@media (forced-colors: active) {
  .streak dd, .cells { forced-color-adjust: none; }
  .gauges .streak dd { background-image: linear-gradient(CanvasText 0 0); color: CanvasText; }
  .memory { --fill: CanvasText; }
  .cells span { border-block: 1px solid CanvasText; border-radius: 0; }
  .cells span:not(.used) { background: none; }
  .cells .red { border-block: 2px solid var(--alarm); }
}
