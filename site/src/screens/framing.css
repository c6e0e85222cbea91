.framing {
  display: grid;
  grid-template-columns: minmax(0, clamp(26rem, (100dvh - 14.5rem) * 560 / 336, 84rem));
  gap: 1.1rem;
  place-content: center;
  min-height: 100dvh;
  padding: 1rem 1.25rem;
  overflow-x: clip;
}

header { display: grid; gap: 0.35rem; }
h1 { font-size: clamp(1.6rem, 3vw, 2.2rem); outline: none; }

.close-up { display: none; width: 100%; height: clamp(6rem, 100svh - 33rem, 15rem); }

@media (max-width: 760px) and (orientation: portrait) { .close-up { display: block; } }

.stage { position: relative; border: 5px solid var(--brass); }

.doors {
  position: absolute;
  inset: 0;
  overflow: hidden;
  pointer-events: none;

  &::before, &::after {
    content: "";
    position: absolute;
    width: 50%;
    height: 100%;
    border-inline: 3px solid var(--brass);
    background: #17403c;
    animation: part 700ms ease-in-out forwards;
  }

  &::before { left: 0; --away: -100%; }
  &::after { right: 0; --away: 100%; }
}

@keyframes part { to { translate: var(--away); } }

@media (prefers-reduced-motion: reduce) { .doors { display: none; } }

footer { display: flex; flex-wrap: wrap; gap: 1rem 2rem; align-items: center; justify-content: space-between; }
footer .lead { color: var(--foreground); }
small { display: block; color: var(--muted-foreground); }

@media (max-width: 760px) {
  .framing { padding-inline: 0.75rem; text-align: center; }
  small { display: none; }
  footer { justify-content: center; }
}

@media (max-height: 520px) and (orientation: landscape) {
  .stage { justify-self: center; width: min(100%, (100dvh - 40px) * 560 / 336); }
}

/* On a phone that's on its side, the words go beside the room, unless they would squeeze it. Their
   14rem, the gap and the padding come to about 17.5rem, so from 35rem up the room has half the width. */
@media (max-height: 520px) and (min-width: 35rem) and (orientation: landscape) {
  .framing {
    grid-template: "stage words" 1fr "stage controls" 1fr / minmax(0, calc((100dvh - 2.5rem) * 560 / 336)) 14rem;
    text-align: left;
  }

  .stage { grid-area: stage; align-self: center; }
  header { grid-area: words; align-self: end; }
  footer { grid-area: controls; align-self: start; }
  small { display: none; }
}
