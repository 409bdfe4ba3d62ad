.portrait { display: block; width: 100%; }

.robot { stroke: var(--ink); stroke-width: 9; stroke-linecap: round; stroke-linejoin: round; }
.shadow { fill: #33291f22; stroke: none; }
.painted { fill: currentColor; }
.plate { fill: #fffaf0; }
.tube-outline { fill: none; stroke-width: 40; }
.tube { fill: none; stroke: currentColor; stroke-width: 22; }
.line { fill: none; }
.marks { fill: none; stroke-width: 5; }
.leaf { fill: #7fb65a; }
.heart { fill: #e2604b; stroke: none; }
.cheek { fill: #ffffff66; stroke: none; }
.pupil { fill: var(--ink); stroke: none; }
.glint { fill: white; }

@media (prefers-reduced-motion: no-preference) {
  .upper-arm, .forearm { transition: transform 0.3s; }
}
