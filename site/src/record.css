.record {
  grid-template-columns: 15rem minmax(0, 1fr);
  gap: 1.5rem;
  width: min(56rem, 100vw - 1rem);
  max-width: none;
  height: min(35rem, 100dvh - 1rem);
}
.record[open] { display: grid; }
.close { position: absolute; top: 0.4rem; right: 0.4rem; }

.sitter { display: grid; align-content: start; justify-items: center; gap: 0.3rem; text-align: center; }
.sitter h2, .sitter p { margin: 0; }
.sitter h2 { font-size: 1.6rem; }
.sitter p { min-height: 3.2em; font-family: var(--font-heading); font-size: 1.1rem; font-style: italic; line-height: 1.3; }
.photo { width: 100%; border-radius: 0.6rem; background: linear-gradient(var(--portrait-tint) 93%, #b9d58b 93%); }
.photo.on-paper { background: #dcebf5; }
.sitter .unbuilt { color: var(--rust); font-style: normal; font-weight: 700; }

.parts { min-width: 0; }
.parts h3 { margin: 1rem 0 0.4rem; font-size: 1.1rem; }
.parts :global([role="tab"]) { height: auto; padding-block: 0.3rem; }
.part-tab { display: grid; line-height: 1.25; }
.maker { margin: 0.9rem 0 0; }

.descent { display: flex; flex-wrap: wrap; gap: 0.3rem; margin: 0; padding: 0; font-size: 0.78rem; list-style: none; }
.descent li { margin: 0; }
.descent li + li::before { content: "→ "; color: var(--faint-ink); }

.bend { display: block; margin-top: 0.4rem; color: var(--faint-ink); }

.trail { max-height: 18rem; border: 1px solid var(--rule); border-radius: 0.5rem; }

/* A trail can be fifty deep, so its indents share a part of the width, and its words wrap. */
.trail :global(.tree-row) { --trail-indent: calc(var(--depth) * min(1rem, 40% / var(--deepest))); height: auto; padding-block: 0.25rem; }
.trail :global(.tree-arrow) { --depth: 0; margin-inline-start: var(--trail-indent); }
.trail :global(.tree-text), .trail :global(.tree-label) { white-space: normal; }

@variant small-tablet {
  .record { grid-template-columns: minmax(0, 1fr); align-content: start; gap: 0.5rem; height: calc(100dvh - 1rem); padding: 0.8rem; }
  .photo { width: 9rem; }
  .sitter p { min-height: 0; }
  .parts :global([role="tablist"]) { gap: 0; justify-content: space-between; }
  .parts :global([role="tab"]) { padding-inline: 0.2rem; }
}
