.sky { fill: var(--sky); }
.sun { fill: var(--sun); }
.hills { fill: var(--hills); }
.ground { fill: var(--ground); }
.cloud { stroke: #ffffffc0; stroke-width: 70; stroke-linecap: round; }
.stars { stroke: #fdf6d8; stroke-width: 14; stroke-linecap: round; }
.fence { fill: none; stroke: #f4f7e8; stroke-width: 26; stroke-linecap: round; }
.far-trunk { stroke: var(--trees); stroke-width: 34; }
.far-tree { fill: var(--trees); }
.far-rock { fill: #cdbcc0; }
.water { fill: #a3d3e4; }
.ripple { stroke: #e6f6fb; stroke-width: 10; stroke-linecap: round; }

.outlined { stroke: var(--ink); stroke-width: 8; stroke-linecap: round; stroke-linejoin: round; }
/* Small work is drawn large, so that it shows round the hand. It still stands on its support. */
.enlarged { transform: translateY(-16px) scale(1.4); stroke-width: 6; }
.bare { fill: none; }
.trunk { fill: none; stroke: #8a5f3c; stroke-width: 38; }
.stem { fill: none; stroke: #3f7d3a; stroke-width: 16; }
.spots { stroke: #fffaf0; stroke-width: 14; }
.glow { fill: #ffe98a55; stroke: none; }
.ink { fill: var(--ink); }
.green { fill: #7fb65a; }
.red { fill: #e2543f; }
.pink { fill: #f59ab2; }
.yellow { fill: #fbd044; }
.cream { fill: #fff3d6; }
.clay { fill: #d98a5a; }
.wood { fill: #9a6c45; }
.stone { fill: #b4b2ad; }
