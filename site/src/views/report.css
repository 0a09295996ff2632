.report, .cause { display: flex; flex-direction: column; gap: 0.75rem; }
.report { gap: 1.1rem; }

h2 { color: var(--alarm); font: 700 1.35rem var(--mono); letter-spacing: -0.04em; }
code { padding: 0.1em 0.35em; border-radius: 4px; background: #c22743; color: #fff; font-weight: 700; }

.chain {
  display: flex;
  flex-direction: column;
  gap: 0.2rem 1.2rem;
  margin: 0;
  padding: 0.6rem 0.8rem;
  border-radius: 8px;
  background: rgb(255 77 103 / 0.12);
  color: #ffb3be;
  font-family: var(--mono);
  list-style: none;
}

.chain li { margin: 0; animation: appear 0.25s calc(var(--step) * 0.28s) backwards; }
.chain b { color: #fff; }

.scores { display: flex; flex-wrap: wrap; align-items: baseline; justify-content: space-between; gap: 0.3rem 1rem; }
.total { display: flex; align-items: baseline; gap: 0.6rem; color: var(--dim); }
.total b { color: #fff; font: 700 2.2rem/1 var(--mono); }
.total mark { background: none; color: var(--amber); font-weight: 700; }

.results { display: block; margin: 0; }
.results div { display: flex; justify-content: space-between; padding: 0.35rem 0; border-top: 1px solid #262e45; }
.results dt { color: var(--dim); }
.results dd { margin: 0; font: 700 1rem var(--mono); }

@keyframes appear { from { opacity: 0.15; } }

@media (forced-colors: active) {
  .total mark { color: CanvasText; }
}
