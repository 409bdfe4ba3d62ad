.ending { overflow: hidden; }
.group { display: block; width: 100%; border-bottom: 2px solid var(--ink); }
.lawn { fill: var(--ground); }

.epilogue { display: grid; justify-items: center; gap: 0.9rem; padding: 1.4rem 1rem 1.8rem; text-align: center; }
.epilogue h2 { margin: 0; font-size: clamp(1.5rem, 5vw, 2.2rem); }
.epilogue p { margin: 0; font-family: var(--font-heading); font-size: 1.2rem; font-style: italic; }
.epilogue .stats { width: min(100%, 50rem); }
.epilogue .row { justify-content: center; }

/* A message about the link gets a line of its own, so that it doesn't push the button aside. */
.epilogue :global(.sharing) { justify-content: center; }
.epilogue :global(.sharing [role="status"]) { flex-basis: 100%; justify-items: center; }
