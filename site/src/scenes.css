.scenes { grid-area: scenes; display: grid; grid-template-columns: repeat(3, minmax(0, 1fr)); gap: 0.7rem; }

.scene { display: grid; grid-template-rows: auto 1fr; margin: 0; overflow: hidden; }
.scene > svg { display: block; width: 100%; height: clamp(var(--least-scene, 10rem), 100vh - 37.5rem, 19rem); }

figcaption { display: grid; align-content: start; margin: 0; padding: 0.3rem 0.7rem; border-top: 2px solid var(--ink); color: var(--ink); font-size: 0.88rem; line-height: 1.25; }
.verdict { display: flex; align-items: center; gap: 0.2rem; color: var(--moss); font-size: 0.82rem; }
.missed figcaption { background: var(--trouble-tint); }
.missed .verdict { color: var(--rust); font-weight: 700; }

.ring { fill: none; }
.band { stroke: #ffffff66; }
.missed .edge { stroke: var(--rust); stroke-width: 7; }
.edge { stroke: #33291f70; stroke-width: 4; stroke-dasharray: 14 14; }
.mark { fill: white; stroke: var(--ink); stroke-width: 6; }
.loop { fill: none; stroke: var(--rust); stroke-width: 18; }
.halo { stroke: white; stroke-width: 32; }
.cross circle { fill: var(--rust); stroke: white; stroke-width: 8; }
.cross path { stroke: white; stroke-width: 20; stroke-linecap: round; }
.sparkles { stroke: #f0a818; stroke-width: 16; stroke-linecap: round; }

@media (prefers-reduced-motion: no-preference) {
  .scene-near { --delay: 0.15s; }
  .scene-low { --delay: 0.3s; }
  .arriving { animation: hop-in 0.6s var(--delay, 0s) backwards ease-out; }
  .arriving :global(.upper-arm) { animation: reach-out 0.45s calc(var(--delay, 0s) + 0.5s) backwards ease-in-out; }
  .sparkles { animation: burst 0.4s calc(var(--delay, 0s) + 0.9s) backwards ease-out; }
}

@keyframes hop-in {
  0% { translate: -900px 0; }
  25% { translate: -600px -70px; }
  50% { translate: -340px 0; }
  75% { translate: -140px -50px; }
}
@keyframes reach-out { from { transform: rotate(80deg); } }
@keyframes burst { from { scale: 0.3; opacity: 0; } }

@variant narrow {
  .scenes { gap: 0.3rem; }
  .scene > svg { height: auto; max-height: 13rem; aspect-ratio: 1.1; }
}

/* The scenes stay in sight while the choices scroll under them. */
@variant narrow {
  @media (height >= 40em) {
    .scenes { position: sticky; top: 0; z-index: 2; margin-block: -0.3rem; padding-block: 0.3rem; background: var(--paper); }
  }
}

@variant phone {
  .scene { border-radius: 0.7rem; }
  figcaption { padding: 0.2rem 0.3rem; }

  /* A miss may take two lines, which mustn't push the choices down. */
  .verdict { min-height: 2.5em; }
}

@variant phone-text {
  figcaption { font-size: 0.66rem; }
  .verdict { font-size: 0.68rem; }
}
