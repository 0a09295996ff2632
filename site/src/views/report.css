.report, .cause { display: flex; flex-direction: column; gap: 0.75rem; }
.report { gap: 1.1rem; }

h2 { color: var(--alarm); font: 700 1.35rem var(--mono); letter-spacing: -0.04em; }
code { padding: 0.1em 0.35em; border-radius: 4px; background: #c22743; color: #fff; font-weight: 700; }

.chain {
  display: flex;
  flex-direction: column;
  gap: 0.2rem 1.2rem;
  margin: 0;
  padding: 0.6rem 0.8rem;
  border-radius: 8px;
  background: rgb(255 77 103 / 0.12);
  color: #ffb3be;
  font-family: var(--mono);
  list-style: none;
}

.chain li { margin: 0; animation: appear 0.25s calc(var(--step) * 0.28s) backwards; }
.chain b { color: #fff; }

.scores { display: flex; flex-wrap: wrap; align-items: baseline; justify-content: space-between; gap: 0.3rem 1rem; }
.total { display: flex; align-items: baseline; gap: 0.6rem; color: var(--dim); }
.total b { color: #fff; font: 700 2.2rem/1 var(--mono); }
.total mark { background: none; color: var(--amber); font-weight: 700; }

.results { display: block; margin: 0; }
.results div { display: flex; justify-content: space-between; padding: 0.35rem 0; border-top: 1px solid #262e45; }
.results dt { color: var(--dim); }
.results dd { margin: 0; font: 700 1rem var(--mono); }

@keyframes appear { from { opacity: 0.15; } }

/* The report is kept short here, to leave room above it for the floor. */
@media (orientation: portrait) {
  .report, .cause { gap: 0.4rem; }
  .chain { flex-flow: row wrap; padding: 0.4rem 0.6rem; font-size: 0.8rem; }
  .total b { font-size: 1.5rem; }
  .results { display: flex; justify-content: space-between; gap: 0.5rem; }
  .results div { flex-direction: column; padding: 0; border: 0; }
  .results dt { font-size: 0.75rem; }
}

/* On a phone, the rest of the report scrolls under its heading. */
@media (max-width: 40rem), (max-height: 30rem) {
  .cause { display: contents; }
  h2 { position: sticky; top: -0.4rem; z-index: 1; background: var(--panel); }
}

/* An upright one has room for only a few lines, so the button goes beside the heading. */
@media (orientation: portrait) and (max-width: 40rem) {
  .report { gap: 0.3rem; font-size: 0.85rem; }

  h2 {
    top: 0;
    display: flex;
    align-items: center;
    height: 3.5rem;
    margin: 0 7.5rem -0.3rem 0;
    box-shadow: 7.5rem 0 var(--panel);
    font-size: 1rem;
    line-height: 1.1;
  }

  .report button.primary {
    top: 0.35rem;
    bottom: auto;
    z-index: 2;
    order: -1;
    align-self: end;
    width: 7.2rem;
    height: 2.8rem;
    min-height: 0;
    margin-block: 0.35rem -3.45rem;
    padding: 0;
    box-shadow: none;
    font-size: 0.95rem;
  }
}

@media (forced-colors: active) {
  .total mark { color: CanvasText; }
}
