.sharing { display: flex; flex-wrap: wrap; align-items: center; gap: 0.4rem 0.7rem; scroll-margin-block: 0.7rem; }
.sharing b { font-family: var(--font-heading); font-size: 1.2rem; }
.sharing .copied { color: var(--moss); font-weight: 600; }
.sharing .refused { display: grid; flex-basis: 100%; justify-items: start; gap: 0.2rem; }

/* One click selects the whole link, and a long one wraps. */
.sharing code { overflow-wrap: anywhere; -webkit-user-select: all; user-select: all; }
