.wet { fill: none; stroke: #6cb6ff; stroke-opacity: 0.035; stroke-width: 58; stroke-linecap: round; stroke-linejoin: round; }
.skid { fill: none; stroke: #05070d; stroke-width: 8; animation: fade 2.8s forwards; }

.cross, .trace { fill: none; stroke: var(--alarm); stroke-width: 5; stroke-linecap: round; animation: fade 2.8s ease-in forwards; }
.trace { stroke-width: 3; stroke-dasharray: 2 9; }

.crushed { fill: var(--box-lid); animation: crush 0.25s ease-in forwards; }
.scrap { fill: var(--scrap); animation: scatter 0.6s ease-out forwards; }

.award { animation: rise 1.2s ease-out forwards; }
.award text { stroke: var(--night); stroke-width: 6; stroke-linejoin: round; paint-order: stroke; font-weight: 700; }
.points { fill: #fff; font-size: 28px; }
.bonus { fill: var(--amber); font-size: 21px; font-style: italic; }

/* These stand still with the run, so a cross has as long to show after a pause as it had before. */
:global(.stopped) :is(.skid, .cross, .trace, .crushed, .scrap, .award) { animation-play-state: paused; }
:global(.stopped) :is(.cross, .trace) { visibility: hidden; }

@keyframes fade { to { opacity: 0; } }
@keyframes crush { to { translate: var(--x) var(--y); rotate: 120deg; scale: 0; } }
@keyframes scatter { to { translate: var(--x) var(--y); rotate: 400deg; opacity: 0; } }
@keyframes rise { 65% { opacity: 1; } to { translate: 0 -34px; opacity: 0; } }

@media (prefers-reduced-motion: reduce) {
  .crushed, .scrap { display: none; }
}
