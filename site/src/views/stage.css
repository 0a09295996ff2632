.stage { position: relative; container-type: size; display: grid; place-items: center; min-height: 0; }

/* The picture has to fill its element exactly, for the pointer's position to be worked out. */
svg {
  width: min(100cqw, 100cqh * 1262 / 742);
  touch-action: none;
  user-select: none;
  cursor: crosshair;
}

.target { fill: none; stroke: var(--amber); stroke-width: 3; stroke-dasharray: 6 5; }

.notice {
  position: absolute;
  bottom: 0.4rem;
  padding: 0.4rem 1.1rem;
  border-radius: 2rem;
  background: #222a40;
  color: #fff;
  font: 1rem var(--mono);
  white-space: nowrap;
  pointer-events: none;
}

.marking b { color: var(--live); }
.alarm { background: #c22743; }

.stage:has(.alarm) :global(.curb) { animation: alarm 0.5s infinite alternate; }

@keyframes alarm { to { stroke: var(--alarm); } }

@media (prefers-reduced-motion: no-preference) {
  .crashed svg { animation: shake 0.4s; }
}

@keyframes shake {
  15% { translate: -9px 4px; }
  35% { translate: 7px -5px; }
  55% { translate: -5px -2px; }
  75% { translate: 3px 2px; }
}
