.toolbar { display: flex; gap: 0.4rem; }

button { min-width: 2.5rem; height: 2.5rem; gap: 0.3rem; border-color: #2c344b; background: var(--panel); }
button:enabled:hover { background: #222a40; }

.pip { width: 0.55rem; height: 0.55rem; border: 1.5px solid var(--live); border-radius: 50%; }
.pip.full { background: var(--live); }
