.kitchen { --sky: #d9eef5; --hills: #c4e0b0; --ground: #9cc46e; --sun: #fbe38c; }
.orchard { --sky: #fdeccb; --hills: #e3dfa2; --ground: #b3c265; --sun: #fbd07a; --trees: #c5d38e; }
.pond { --sky: #e0f3ec; --hills: #b7dcc0; --ground: #86bd8b; --sun: #fdf3b4; }
.rockery { --sky: #f9e2dc; --hills: #e5cdd0; --ground: #d3b98f; --sun: #fff6e0; }
.evening { --sky: #6470a8; --hills: #566a94; --ground: #4f7d6e; --sun: #fdf6d8; --trees: #4b638a; }

.sky { fill: var(--sky); }
.sun { fill: var(--sun); }
.hills { fill: var(--hills); }
.ground { fill: var(--ground); }
.cloud { stroke: #ffffffc0; stroke-width: 70; stroke-linecap: round; }
.stars { stroke: #fdf6d8; stroke-width: 14; stroke-linecap: round; }
.fence { fill: none; stroke: #f4f7e8; stroke-width: 26; stroke-linecap: round; }
.far-trunk { stroke: var(--trees); stroke-width: 34; }
.far-tree { fill: var(--trees); }
.far-rock { fill: #cdbcc0; }
.water { fill: #a3d3e4; }
.ripple { stroke: #e6f6fb; stroke-width: 10; stroke-linecap: round; }

.outlined { stroke: var(--ink); stroke-width: 8; stroke-linecap: round; stroke-linejoin: round; }
.bare { fill: none; }
.trunk { fill: none; stroke: #8a5f3c; stroke-width: 38; }
.stem { fill: none; stroke: #3f7d3a; stroke-width: 16; }
.spots { stroke: #fffaf0; stroke-width: 14; }
.glow { fill: #ffe98a55; stroke: none; }
.ink { fill: var(--ink); }
.green { fill: #7fb65a; }
.red { fill: #e2543f; }
.pink { fill: #f59ab2; }
.yellow { fill: #fbd044; }
.cream { fill: #fff3d6; }
.clay { fill: #d98a5a; }
.wood { fill: #9a6c45; }
.stone { fill: #b4b2ad; }
