.controls { display: grid; grid-template-columns: auto 1fr; align-items: center; gap: 0.35rem 0.8rem; margin: 0; }
.controls dt { display: flex; justify-content: end; gap: 2px; }
.controls dd { margin: 0; color: #c4cbe0; }
.pointer { color: var(--dim); }

@media (hover: none) and (pointer: coarse) {
  .controls { display: none; }
}

.pause { display: flex; flex-direction: column; gap: 0.9rem; width: 21rem; background: var(--panel); }
.pause > * { margin: 0; }

/* The floor is blurred, so that a pause can't be used to study it at leisure. */
.pause::backdrop { background: rgb(12 15 25 / 0.6); backdrop-filter: blur(18px); }
