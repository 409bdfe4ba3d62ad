@import "stet/look";

@palette { color: #3d7a44; gray: warm }

:root {
  --ink: #33291f;
  --paper: #f8f1df;
  --sheet: #fffcf3;
  --rule: #e2d7bc;
  --faint-ink: #6c604e;
  --rust: #b0431f;
  --moss: #2f6e39;
  --gold: #f4c542;
  --font-heading: "Iowan Old Style", "Palatino Linotype", Palatino, Georgia, "Liberation Serif", serif;
}

body { background: var(--paper); color: var(--ink); }
