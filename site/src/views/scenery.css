.curb { fill: none; stroke: #2c344b; stroke-width: 9; }
.curb.stripes { stroke: #b8912c; stroke-dasharray: 24 24; opacity: 0.55; }

.space path { fill: none; stroke: #3a4462; stroke-width: 2; stroke-linecap: round; }
.space text { fill: #46516f; font-size: 14px; }

.root circle { fill: var(--live); }
.root .halo { fill: var(--night); stroke: var(--live); stroke-opacity: 0.4; stroke-width: 2; }
.root text { fill: #04231f; font-weight: 700; }
.root .kind { font-size: 10px; letter-spacing: 2px; opacity: 0.65; }
.root .name { font-size: 16px; letter-spacing: -0.5px; }
