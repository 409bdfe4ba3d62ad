.register { padding: 0.3rem 0.75rem; background: var(--background); }
.part { white-space: nowrap; }
.part small { display: inline-block; width: 5.8rem; text-align: start; }
.error { display: inline-block; min-width: 2.7em; font-variant-numeric: tabular-nums; text-align: end; }
