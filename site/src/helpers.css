.offer, .settled { height: 2.6rem; min-height: 0; border-radius: 0.6rem; }
button.offer { padding: 0; border: 2px solid var(--ink); background: var(--highlight-tint); font-weight: 700; }
button.offer:hover { background: var(--gold); }
.excuse { display: grid; place-content: center; padding: 0 0.3rem; border: 2px dashed var(--rule); color: var(--faint-ink); font-size: 0.72rem; line-height: 1.1; text-align: center; }

.settled { grid-column: 2 / -1; display: flex; align-items: center; gap: 0.4rem; margin: 0; padding-inline: 0.8rem; background: var(--calm-tint); }
.tally { margin: 0.7rem 0 0; font-family: var(--font-heading); font-size: 1.25rem; font-style: italic; text-align: center; outline: none; }

@variant tablet {
  .settled { grid-column: 1 / -1; }
  .excuse { padding: 0; }
}

@variant tablet-text {
  .excuse { font-size: 0.62rem; }
}
