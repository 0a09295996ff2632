.best-score { color: var(--dim); }
.best-score b { color: var(--amber); font-family: var(--mono); }
