@import "stet/look";

/* Tailwind is here only for @custom-variant, so it brings no reset, no classes and an empty theme. */
@import "tailwindcss/theme.css" layer(theme);
@theme { --*: initial; }

/* The layouts, from the widest down. Each also applies to the narrower ones. Any style sheet can
   write `@variant phone { … }`, or `@variant not-phone { … }` for the wider windows.

   A layout begins at a width in em, so that a larger font gets the layout of a narrower window. Its
   font-sizes go under its name with `-text`, which is the same width in px at the usual 16 px font,
   so that a larger font never picks a smaller size. */

/* The board's columns are tight, so what's in them is stacked. */
@custom-variant compact (@media (width <= 78.75em));
@custom-variant compact-text (@media (width <= 1260px));

/* The page has one column, and Build floats over the window's foot. */
@custom-variant narrow (@media (width < 62.5em));
@custom-variant narrow-text (@media (width < 1000px));

/* A row's label goes above its choices, and the look ahead has two cards to a row. */
@custom-variant tablet (@media (width <= 51.25em));
@custom-variant tablet-text (@media (width <= 820px));

/* The flip book and a record have their picture on top. */
@custom-variant small-tablet (@media (width <= 43.75em));

/* Padding shrinks, and choices are tall enough for a finger. */
@custom-variant phone (@media (width <= 40em));
@custom-variant phone-text (@media (width <= 640px));

/* The look ahead has one card to a row. */
@custom-variant small-phone (@media (width <= 22em));

@palette { color: #3d7a44; gray: warm }

:root {
  --ink: #33291f;
  --paper: #f8f1df;
  --sheet: #fffcf3;
  --rule: #e2d7bc;
  --faint-ink: #6c604e;
  --rust: #b0431f;
  --moss: #2f6e39;
  --gold: #f4c542;
  --trouble-tint: #fde6dc;
  --calm-tint: #e8f2dc;
  --highlight-tint: #fdeeb5;
  --portrait-tint: #fdf0c8;
  --font-heading: "Iowan Old Style", "Palatino Linotype", Palatino, Georgia, "Liberation Serif", serif;
}

/* Each chapter's colors, for its scenes and its photographs. */
.kitchen { --sky: #d9eef5; --hills: #c4e0b0; --ground: #9cc46e; --sun: #fbe38c; }
.orchard { --sky: #fdeccb; --hills: #e3dfa2; --ground: #b3c265; --sun: #fbd07a; --trees: #c5d38e; }
.pond { --sky: #e0f3ec; --hills: #b7dcc0; --ground: #86bd8b; --sun: #fdf3b4; }
.rockery { --sky: #f9e2dc; --hills: #e5cdd0; --ground: #d3b98f; --sun: #fff6e0; }
.evening { --sky: #6470a8; --hills: #566a94; --ground: #4f7d6e; --sun: #fdf6d8; --trees: #4b638a; }

html, body, .page { background: var(--paper); color: var(--ink); }
h2, h3 { font-family: var(--font-heading); }

.panel, dialog { border: 2px solid var(--ink); border-radius: 1rem; background: var(--sheet); }
dialog { color: var(--ink); }

.page { display: grid; grid-template-columns: minmax(0, 1fr); gap: 0.7rem; max-width: 88rem; margin: auto; padding: 0.7rem 1rem 1rem; }

.masthead { display: flex; flex-wrap: wrap; align-items: center; gap: 0.4rem 1.4rem; }
.masthead h1 { margin: 0 auto 0 0; font-size: 1.6rem; }

.tools { display: flex; }
.masthead [role="tablist"] { border: 0; }

.play {
  display: grid;
  grid-template: "nursery scenes" auto "nursery board" 1fr / 17.5rem minmax(0, 1fr);
  gap: 0.7rem;
}

/* The board has a column for each maker. The workshop and the garden both fill it with rows. */
.board {
  grid-area: board;
  display: grid;
  align-content: start;
  gap: 5px;
  min-height: 24.6rem;
  padding: 0.5rem 0.9rem 0.75rem;
}
.board-row { display: grid; grid-template-columns: 11rem repeat(var(--makers), minmax(0, 1fr)) 10.5rem; align-items: center; gap: 5px; }
.board-label { display: grid; align-self: center; line-height: 1.2; }
.board-label h2 { margin-bottom: 0.3rem; font-size: 1.2rem; line-height: 1.15; }
.board-label small { color: var(--faint-ink); font-size: 0.75rem; }

/* Words that change with the plan always take the room of their longest form, which is laid out
   unseen behind them. So however they wrap, the choices below don't move. */
[data-longest] { display: grid; }
[data-longest] > *, [data-longest]::after { grid-area: 1 / 1; }
[data-longest]::after { content: attr(data-longest); visibility: hidden; }

/* At 16 px, from 1024 by 640 up, the verdicts, the limbs' choices and Build all fit in the window. */
@variant compact {
  @variant not-narrow {
    .masthead { column-gap: 1rem; }
    .play { grid-template-columns: 14rem minmax(0, 1fr); }
    .board-row { grid-template-columns: 9rem repeat(var(--makers), minmax(0, 1fr)) 9.5rem; }
  }
}

@variant narrow {
  .tools { margin-inline-start: auto; }
  .play { grid-template: "nursery" "scenes" "board" / minmax(0, 1fr); }
}

@variant tablet {
  .page { padding-inline: 0.5rem; }
  .board { padding-inline: 0.5rem; }
  .board-row { grid-template-columns: repeat(var(--makers), minmax(0, 1fr)); gap: 3px; }
  .board-label, .board-end { grid-column: 1 / -1; }
  .board-label { display: flex; flex-wrap: wrap; align-items: baseline; gap: 0 0.5rem; }
}

@variant compact-text {
  @variant not-narrow-text {
    .masthead h1 { font-size: 1.25rem; }
  }
}

@variant tablet-text {
  .masthead h1 { font-size: clamp(1.2rem, 6vw, 1.6rem); }
}

/* These classes have no style, and the tests find things by them. The build warns of any class
   that no sheet names. */
.chart-legs, .chore-near, .work {}
