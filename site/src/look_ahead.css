.summary { display: grid; align-content: space-between; gap: 0.2rem; padding: 0.45rem 0.55rem; border-radius: 0.6rem; background: var(--calm-tint); font-size: 0.82rem; line-height: 1.25; }
.summary.troubled { background: var(--trouble-tint); }
.summary p { margin: 0; }

/* Some of the summary is bold, so its room is measured in bold. */
.summary p::after { font-weight: 600; }

.summary .link { display: flex; align-items: center; justify-self: start; gap: 0.25rem; min-height: 1.5rem; font-size: inherit; }

.look-ahead { margin-top: 0.7rem; padding: 0.5rem 0.9rem 0.9rem; }
.look-ahead header { display: flex; flex-wrap: wrap; align-items: baseline; gap: 0 0.6rem; }
.look-ahead h2 { margin: 0; font-size: 1.2rem; }
.look-ahead small { color: var(--faint-ink); font-size: 0.75rem; }

.prospects { display: grid; grid-template-columns: repeat(4, minmax(0, 1fr)); grid-auto-rows: 1fr; gap: 0.6rem; margin-top: 0.4rem; }

.prospect {
  position: relative;
  display: grid;
  grid-template-columns: min(42%, 7rem) minmax(0, 1fr);
  align-content: start;
  gap: 0.35rem 0.5rem;
  padding: 0.4rem 0.5rem;
  border: 2px solid var(--rule);
  border-radius: 0.7rem;
  font-size: 0.78rem;
  line-height: 1.25;
}
.prospect.troubled { border-color: var(--rust); }
.prospect header, .tasks, .blooms-left { grid-column: 1 / -1; }
.prospect header { justify-content: space-between; }
.prospect h3 { margin: 0; font-size: 1.05rem; }

.likeness { display: grid; align-content: end; border-radius: 0.5rem; background: var(--portrait-tint); text-align: center; }
.likeness.on-paper { background: #dcebf5; }
.likeness button { position: static; display: block; padding: 0; border-radius: 0.5rem; }

/* A click anywhere on the card opens the record. */
.likeness button::after { content: ""; position: absolute; inset: 0; }
.likeness button:focus-visible { outline: none; }
.prospect:has(:focus-visible) { outline: 3px solid var(--ring); outline-offset: 1px; }
.prospect:hover { box-shadow: 0 0 0 2px var(--gold); }
.likeness small { color: var(--ink); font-size: 0.9em; }

.errors { display: flex; flex-direction: column; justify-content: space-evenly; gap: 0; margin: 0; }
.errors div { display: flex; justify-content: space-between; gap: 0.2rem; }
.errors dt { color: var(--faint-ink); font-size: inherit; font-weight: 400; }
.errors dd { flex: none; min-width: 2.6em; margin: 0; font-variant-numeric: tabular-nums; text-align: end; }

.tasks { display: grid; gap: 2px; margin: 0; padding: 0; list-style: none; }
.tasks li { display: grid; grid-template-columns: auto 1fr; align-items: center; gap: 0 0.3rem; margin: 0; padding: 0.1rem 0.3rem; border-radius: 0.4rem; }
.tasks :global(svg) { grid-row: span 2; color: var(--moss); }
.tasks b { color: var(--moss); font-weight: 400; }
.tasks .miss { background: var(--trouble-tint); }
.miss b, .miss :global(svg), .blooms-left.miss { color: var(--rust); font-weight: 700; }

.blooms-left { display: flex; align-items: center; gap: 0.3rem; margin: 0; padding-inline: 0.3rem; }

.never-born { display: grid; place-content: center; margin: 0; border: 2px dashed var(--rule); border-radius: 0.7rem; color: var(--faint-ink); font-size: 0.85rem; }

/* Build floats over the foot of a narrow window. */
@variant narrow {
  .look-ahead { margin-bottom: 4rem; scroll-margin-bottom: 4.5rem; }
}

@variant tablet {
  .summary { grid-template-columns: 1fr auto; align-content: center; align-items: center; gap: 0.5rem; padding-block: 0.2rem; }
  .summary p { align-items: center; }
  .look-ahead { padding-inline: 0.5rem; }
  .prospects { grid-template-columns: repeat(2, minmax(0, 1fr)); gap: 0.3rem; }
}

@variant phone {
  .prospect { column-gap: 0.25rem; padding-inline: 0.25rem; }
  .prospect header { display: grid; justify-content: start; }
}

/* Side by side, some cards' words would wrap, and the page's height would change with the plan. */
@variant small-phone {
  .prospects { grid-template-columns: minmax(0, 1fr); }
}

@variant phone-text {
  .prospect { font-size: 0.7rem; }
}
