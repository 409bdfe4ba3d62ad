.standing { display: flex; align-items: center; justify-content: space-between; gap: 1rem; }
.generation { display: grid; gap: 2px; min-width: 8.5rem; font-size: 0.88rem; white-space: nowrap; }
.generation progress { width: 100%; height: 6px; }
.blooms { flex: none; width: 9rem; overflow: visible; }

.bloom { fill: #d9cdb2; stroke: #b3a587; stroke-width: 1; rotate: 24deg; scale: 0.7; transition: rotate 0.6s, scale 0.6s; }
.bloom path { stroke-width: 2; }
.open { stroke: var(--ink); rotate: 0deg; scale: 1; }
.open path { stroke: var(--moss); }
.open .petal { fill: #f58fa8; }
.open .middle { fill: var(--gold); }
.changing { rotate: 12deg; scale: 0.88; }
.changing .petal { fill: #fbdde2; }
