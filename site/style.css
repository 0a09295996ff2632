@import "stet/look";

@palette { color: #ffc53d; gray: cool }

:root {
  --night: #0c0f19;
  --live: #4fe3c1;
  --amber: #ffc53d;
  --mono: ui-monospace, "SF Mono", "Cascadia Mono", Menlo, Consolas, "DejaVu Sans Mono", monospace;
}

body { background: var(--night); }

svg text { font-family: var(--mono); text-anchor: middle; dominant-baseline: central; }
