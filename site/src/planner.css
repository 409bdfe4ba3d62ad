.choice {
  position: relative;
  display: flex;
  align-items: center;
  justify-content: center;
  gap: 0 0.35rem;
  height: 2.25rem;
  border: 2px solid transparent;
  border-radius: 0.6rem;
  background: oklch(0.955 calc(var(--chroma) * 0.25) var(--hue));
  font-size: 0.92rem;
  font-variant-numeric: tabular-nums;
  line-height: 1.15;
  transition: background 0.15s;
}
.choice:hover { border-color: oklch(0.7 var(--chroma) var(--hue)); }
.choice:has(:checked) { border-color: var(--ink); background: oklch(0.82 var(--chroma) var(--hue)); font-weight: 700; }
.choice:has(:disabled) { border: 2px dashed var(--rule); background: none; color: #9a8e78; }
.choice:has(:focus-visible) { outline: 3px solid var(--ring); outline-offset: 1px; }
.choice input { position: absolute; inset: 0; width: 100%; height: 100%; margin: 0; opacity: 0; cursor: pointer; }
.choice input:disabled { cursor: not-allowed; }

.reason { align-items: center; margin: auto 0 0; color: var(--rust); font-size: 0.72rem; line-height: 1.1; text-align: center; }

.dots { display: flex; gap: 2px; }
.dots i { width: 0.4375rem; height: 0.4375rem; border: 1px solid currentColor; border-radius: 50%; }
.dots .reached { background: currentColor; }

.score-tag { display: inline-flex; align-items: center; justify-content: center; gap: 2px; padding: 0 0.25rem; border-radius: 0.3rem; background: #33291f1c; color: var(--ink); font-size: 0.7rem; font-weight: 400; line-height: 0.9rem; }
.score-tag :global(svg) { width: 0.65rem; height: 0.65rem; }
.legend { margin-top: 0.3rem; }

/* A score is a strip along the foot of its choice, which has the room whether or not there's one. */
.part:not(.part-body) .choice { height: 2.75rem; padding-bottom: 0.9rem; }
.score { position: absolute; inset: auto 0 0; padding: 0; border-radius: 0 0 0.45rem 0.45rem; pointer-events: none; }

.sparkle { position: absolute; top: -0.65rem; right: -0.3rem; color: var(--gold); font-size: 1.1rem; -webkit-text-stroke: 1px var(--ink); pointer-events: none; }

.breakdown { display: flex; gap: 0; margin: 0; text-align: center; line-height: 1.15; }
.breakdown div { flex: 1; }
.breakdown dt { color: var(--faint-ink); font-size: 0.7rem; font-weight: 400; }
.breakdown dd { margin: 0; font-size: 0.85rem; }
.spare { margin: 0; color: var(--faint-ink); font-size: 0.8rem; text-align: center; }

@variant compact {
  .choice { flex-direction: column; gap: 1px; }
  .part:is(.part-legs, .part-arm) .choice { height: 2.9rem; }
}

@variant tablet {
  /* The row's label is just above its choices. */
  .sparkle { top: -0.3rem; }

  .breakdown, .spare { height: 0.9rem; line-height: 0.9rem; }
  .breakdown { justify-content: end; gap: 0.7rem; }
  .breakdown div { display: flex; flex: none; align-items: baseline; gap: 0.25rem; }
  .spare { text-align: end; }
}

@variant phone {
  .choice { height: 2.75rem; }
}

@variant compact-text {
  .reason { font-size: 0.7rem; }
}

@variant tablet-text {
  .breakdown dd { font-size: 0.75rem; }
}

@variant phone-text {
  .choice { font-size: 0.82rem; }
  .reason { font-size: 0.66rem; }
}

/* Forced colors drop every background that isn't a system color. The chosen maker is filled in, and
   the focus is a ring outside it. */
@media (forced-colors: active) {
  .dots .reached { background: CanvasText; }
  .choice:has(:checked) { forced-color-adjust: none; border-color: CanvasText; background: Highlight; color: HighlightText; }
  .choice:has(:checked) .reached { background: currentColor; }
  .choice:has(:checked) .score { background: none; color: inherit; }
  .choice:has(:focus-visible) { outline-color: CanvasText; }
  .sparkle { forced-color-adjust: none; }
}
