svg { display: block; touch-action: none; user-select: none; cursor: crosshair; }

.target { fill: none; stroke: var(--amber); stroke-width: 3; stroke-dasharray: 6 5; }
