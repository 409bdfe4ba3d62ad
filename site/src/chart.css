.chart { margin: 0; }
figcaption { display: flex; gap: 0.5rem; justify-content: center; margin: 0; color: var(--ink); font-size: 0.85rem; }
svg { display: block; width: 100%; }
text { fill: var(--faint-ink); font-size: 13px; text-anchor: end; }
polyline { fill: none; stroke-linejoin: round; }
.grid { stroke: var(--rule); }
.ideal { stroke: var(--moss); stroke-width: 1.5; stroke-dasharray: 5 4; }
.actual { stroke: var(--rust); stroke-width: 2.2; }
.lucky { fill: var(--gold); stroke: var(--ink); }
.marker { fill: none; stroke: var(--ink); stroke-width: 2; }
