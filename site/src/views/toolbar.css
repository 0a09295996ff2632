.toolbar { display: flex; gap: 0.4rem; }

.tool { min-width: 2.5rem; height: 2.5rem; gap: 0.3rem; border-color: #2c344b; background: var(--panel); }
.tool:enabled:hover { background: #222a40; }

.pip { width: 0.55rem; height: 0.55rem; border: 1.5px solid var(--live); border-radius: 50%; }
.pip.full { background: var(--live); }

/* Forced colors drop any background that isn't one of the theme's own. */
@media (forced-colors: active) {
  .tool:disabled { border-style: dashed; opacity: 1; }
  .tool:enabled[aria-pressed="true"] { background: Highlight; }
  .pip { forced-color-adjust: preserve-parent-color; border-color: currentColor; }
  .pip.full { background: currentColor; }
}
