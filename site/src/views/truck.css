.shadow { fill: #000; opacity: 0.35; }
.tire { fill: #07090f; }
.hopper { fill: #f2f5fb; stroke: #aeb8cf; stroke-width: 2; }
.chevrons { fill: none; stroke: #ff7a2f; stroke-width: 5; stroke-linejoin: round; }
.cab { fill: var(--amber); }
.glass { fill: #17304d; }
.beacon { fill: #ff6a1f; stroke: #fff3c4; stroke-width: 1.5; }
.glow { fill: #ff8a2f; opacity: 0; }
.disc { fill: #1d4fa8; }
.bristles { fill: none; stroke: #6cb6ff; stroke-width: 12; stroke-dasharray: 2.6 3.2; }

@media (prefers-reduced-motion: no-preference) {
  .running .broom { animation: spin 0.7s linear infinite; }
  .running .glow { animation: flash 0.9s ease-in-out infinite; }
}

@keyframes spin { to { rotate: 360deg; } }
@keyframes flash { 50% { opacity: 0.55; } }
