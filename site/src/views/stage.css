.stage { position: relative; container-type: size; display: grid; place-items: center; min-height: 0; }

/* The picture has to fill its element exactly, for the pointer's position to be worked out. */
svg {
  width: min(100cqw, 100cqh * var(--aspect));
  touch-action: none;
  user-select: none;
  cursor: crosshair;
}

/* Swapping x and y a second time puts words and boxes the right way up. */
.tall .floor, .tall :global(.upright) { transform: matrix(0, 1, 1, 0, 0, 0); }

/* A floor that's on end has a root in its bottom wall, so the notice needs room of its own. */
.tall { padding-bottom: 2.8rem; }

.count { fill: #6cb6ff; font-size: 380px; font-weight: 700; opacity: 0.4; }

.target { fill: none; stroke: var(--amber); stroke-width: 3; stroke-dasharray: 6 5; }

@media (prefers-reduced-motion: no-preference) {
  .crashed svg { animation: shake 0.4s; }
}

@keyframes shake {
  15% { translate: -9px 4px; }
  35% { translate: 7px -5px; }
  55% { translate: -5px -2px; }
  75% { translate: 3px 2px; }
}
