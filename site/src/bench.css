.bench { align-items: stretch; padding-bottom: 0.4rem; }

.ancestor { display: flex; flex-direction: column; align-items: center; gap: 3px; min-width: 0; font-size: 0.85rem; }
.sitting, .spares svg { width: min(100%, 4.6rem); }
.sitting { padding: 0; border-radius: 0.5rem; }
.sitting:hover { background: var(--portrait-tint); }
.ancestor small { color: var(--faint-ink); font-size: 0.75rem; text-align: center; }

/* A tag's padding gives way if its name needs the room. */
.ancestor :global(.name-tag) { display: grid; grid-template-columns: minmax(0, 0.5em) max-content minmax(0, 0.5em); padding-inline: 0; }
.ancestor :global(.name-tag)::before { content: ""; }

.faults { display: flex; justify-content: center; gap: 0 0.25rem; letter-spacing: -0.02em; }
.faults span { display: inline-flex; align-items: center; gap: 1px; }
.faults :global(svg) { width: 0.7rem; height: 0.7rem; }

.wear { display: flex; gap: 1px; width: min(85%, 4.6rem); }
.wear i { flex: 1; height: 0.5rem; border-radius: 2px; background: var(--rule); }
.wear .worn { background: var(--rust); }
.wear .coming { background: repeating-linear-gradient(45deg, #dd8a5c 0 2px, #f7dcc3 2px 4px); }
.wear .going { background: #8fc4e0; }

.note, .rest { height: 1.5rem; min-height: 0; line-height: 1.5rem; }
.rest { padding: 0 0.5rem; font-size: 0.75rem; }
.rest.asleep { background: #cfe8f6; border-color: #4a8db3; color: var(--ink); }

.crate { fill: #dcb47c; stroke: var(--ink); stroke-width: 1.5; stroke-linejoin: round; }
.cog { fill: #d5dade; stroke: #7d868e; stroke-width: 5; stroke-dasharray: 4 3.85; paint-order: stroke; }

@variant compact {
  .faults { flex-direction: column; }
}

@variant not-narrow {
  @media (height <= 43.75em) {
    .sitting, .spares svg { width: min(100%, 3.4rem); }
  }
}

@variant phone {
  .rest { padding: 0 0.3rem; }
}

@variant compact-text {
  .ancestor { font-size: 0.76rem; }
}

@variant phone-text {
  .ancestor { font-size: 0.66rem; }
  .ancestor small, .rest { font-size: 0.66rem; }
}

/* With forced colors a notch is told by its pattern: hollow, solid, striped or struck through. */
@media (forced-colors: active) {
  .wear { forced-color-adjust: none; }
  .wear i { border: 1px solid CanvasText; border-radius: 0; background: Canvas; }
  .wear .worn { background: CanvasText; }
  .wear .coming { background: repeating-linear-gradient(45deg, CanvasText 0 0.125rem, Canvas 0 0.25rem); }
  .wear .going { background: linear-gradient(Canvas 33%, CanvasText 0 67%, Canvas 0); }
}
