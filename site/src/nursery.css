.nursery {
  grid-area: nursery;
  display: flex;
  flex-direction: column;
  gap: 0.75rem;
  padding: 0.75rem;
}

.stand { position: relative; border-radius: 0.6rem; background: linear-gradient(var(--portrait-tint) 93%, #b9d58b 93%); overflow: hidden; }

/* A child that's only planned stands on graph paper. */
.on-paper {
  background:
    linear-gradient(#ffffff90 1px, transparent 1px) 0 0 / 1.25rem 1.25rem,
    linear-gradient(90deg, #ffffff90 1px, transparent 1px) 0 0 / 1.25rem 1.25rem,
    #c9e0f0;
}

.about { display: grid; align-content: start; gap: 0.5rem; font-size: 0.9rem; line-height: 1.35; }
.about h2 { margin: 0; font-size: 1.45rem; }
.about p { margin: 0; }
.about .link { justify-self: start; }
.caption { font-family: var(--font-heading); font-size: 1.25em; font-style: italic; }
.happy { position: absolute; inset: 0 0 auto; margin: 0; padding: 0.25rem 0.4rem; background: var(--highlight-tint); font-size: 0.85rem; font-weight: 700; line-height: 1.2; text-align: center; }
.go-on { position: sticky; bottom: 0.5rem; min-height: 3rem; margin-top: auto; font-size: 1.1rem; }

/* In a short window the child is drawn smaller, which leaves room for the advice above Build. */
@variant not-narrow {
  .stand :global(svg) { max-height: calc(max(8rem, 100vh - 31rem) - var(--warning-height, 0rem)); }
}

@variant narrow {
  .nursery { display: grid; grid-template-columns: minmax(0, 8.5rem) 1fr; align-items: center; }

  /* The board is below these words, so they have to wrap alike for every plan. */
  .touch b { display: inline-block; min-width: 1.8em; text-align: center; }

  .go-on { position: fixed; inset: auto 0.75rem 0.75rem; z-index: 3; max-width: 24rem; margin-inline: auto; box-shadow: 0 3px 12px #33291f66; }
}

@variant compact-text {
  .about { font-size: 0.82rem; }
  .about h2 { font-size: 1.2rem; }
}

@variant narrow-text {
  .happy { font-size: 0.7rem; }
}
