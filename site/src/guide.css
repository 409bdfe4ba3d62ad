.advice { display: grid; gap: 0.15rem; margin: 0; padding: 0.55rem 0.7rem; border-radius: 0.6rem; background: var(--calm-tint); font-size: 0.88rem; line-height: 1.35; }
.advice b { font-family: var(--font-heading); font-size: 1.2em; }

.help { width: min(48rem, 100vw - 1rem); max-width: none; }
.help h2 { margin: 0; font-size: 1.7rem; outline: none; }
.help h3 { margin: 1rem 0 0; font-size: 1.2rem; }
.help p, .help ul { margin: 0.4rem 0 0; }
.help > button { margin-top: 1rem; }

@variant compact {
  .advice { grid-column: 1 / -1; }
}

@variant compact-text {
  .advice { font-size: 0.82rem; }
}
