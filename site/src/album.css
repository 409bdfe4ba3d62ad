.album { display: grid; gap: 1.2rem; padding-bottom: 2rem; }
.album h2 { margin: 0; font-size: 1.4rem; }
.happy-only { justify-self: end; }
.blank { color: var(--faint-ink); font-family: var(--font-heading); font-size: 1.2rem; font-style: italic; text-align: center; }

.print { display: block; width: 100%; background: linear-gradient(var(--sky) 93%, var(--ground) 93%); }

.photos { display: grid; grid-template-columns: repeat(auto-fill, minmax(min(11rem, 42vw), 1fr)); gap: 1.6rem 1.1rem; margin-top: 1.1rem; padding-inline: 0.3rem; }

.photo {
  position: relative;
  display: flex;
  flex-direction: column;
  align-items: center;
  justify-content: start;
  gap: 0.25rem;
  height: auto;
  padding: 0.55rem 0.55rem 0.7rem;
  border-radius: 3px;
  background: white;
  box-shadow: 0 2px 7px #33291f40;
  line-height: 1.2;
  text-align: center;
  white-space: normal;
  transition: scale 0.15s;
}
.photo:hover { scale: 1.04; }
.photo small { color: var(--faint-ink); font-weight: 400; }
.photo i { font-family: var(--font-heading); font-size: 1rem; }

/* A strip of tape holds each photograph to the page. */
.photo::before { content: ""; position: absolute; top: -0.55rem; width: 3.6rem; height: 1.1rem; background: #e6d39ab0; rotate: -3deg; }

.sticker { margin-top: auto; padding: 0.2rem 0.45rem; border-radius: 0.5rem; background: var(--highlight-tint); font-size: 0.72rem; font-weight: 700; }

.flip-book {
  display: grid;
  grid-template-columns: 14rem minmax(0, 1fr);
  align-items: center;
  gap: 0.4rem 1.2rem;
  padding: 0.75rem;
}
.flip-book > small { color: var(--faint-ink); }
.leaf { grid-row: span 3; border-radius: 0.6rem; overflow: hidden; }
.controls { display: flex; flex-wrap: wrap; align-items: center; gap: 0.4rem 1rem; }
.controls h2 { flex: 0 0 16rem; }
.controls input { flex: 1 1 8rem; width: auto; }
.controls button { width: 7.5rem; }
.charts { display: grid; grid-template-columns: repeat(auto-fit, minmax(8.5rem, 1fr)); gap: 0.6rem; }

@variant small-tablet {
  .flip-book { grid-template-columns: minmax(0, 1fr); }
  .leaf { grid-row: auto; justify-self: center; width: 13rem; }
}
