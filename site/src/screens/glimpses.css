/* The words are sized in rem. The elevator and the space around it are in pixels, so that no font
   size shrinks the doorway. */
.glimpses {
  display: grid;
  grid-template:
    "words shaft" 5fr
    "controls shaft" 3fr
    / clamp(17rem, 32vw, 25rem) minmax(0, min(max(46rem, 736px), 100dvh - 80px));
  column-gap: clamp(32px, 5vw, 80px);
  row-gap: 1.75rem;
  place-content: center;
  min-height: 100dvh;
  padding: 32px;
}

header { grid-area: words; align-self: end; display: grid; gap: 1rem; }
h1 { font-size: clamp(2.4rem, 5vw, 4.2rem); }
h1 em { color: var(--brass); }

.shaft { grid-area: shaft; place-self: center; width: min(100%, 100dvh - 24px); }

.controls { grid-area: controls; display: grid; grid-template-columns: minmax(0, 1fr); gap: 1.5rem; align-content: start; justify-items: start; }
.settings { display: flex; flex-wrap: wrap; gap: 0.75rem 1.25rem; align-items: end; color: var(--muted-foreground); font-size: 0.9rem; }
.settings label { margin-bottom: 0.35rem; font-weight: inherit; }

/* The offer to hand in makes the controls tall. That mustn't push the words or the elevator down. */
.glimpses:has(:global(#seen-warning)) {
  grid-template-rows: none;

  .shaft { align-self: start; }
  .controls { row-gap: 0.9rem; }
}

/* Large words leave no room for the elevator beside them, even in a wide window. Their column is at
   least 17rem, so under 40rem it takes nearly half the width. That only matters at font sizes over
   19, where 40rem is more than 760px. test/doorway_size.mjs checks what's left for the doorway. */
@media (max-width: 760px), (width < 40rem) {
  .glimpses {
    grid-template: "words" auto "shaft" auto "controls" auto / minmax(0, max(32rem, 512px));
    gap: 1.25rem;
    align-content: start;
    padding: 1.25rem 16px;
    text-align: center;
  }

  /* The words change length from floor to floor, and the doorway mustn't move when they do. */
  header { gap: 0.5rem; min-height: 11.5rem; align-content: center; }
  h1 { font-size: 1.9rem; }
  .settings { justify-content: center; }
  .controls { justify-items: center; gap: 1rem; }
}

/* On a phone that's on its side, the words go beside the elevator, and get at most 44vw. At 18rem
   that's 8rem, or about the width of their longest word. With less, they'd overlap the doorway. */
@media (max-height: 520px) and (min-width: 18rem) and (orientation: landscape) {
  .glimpses {
    grid-template: "words shaft" auto "controls shaft" auto / minmax(0, min(24rem, 44vw)) minmax(0, calc(100dvh - 24px));
    gap: 0.75rem 24px;
    align-content: center;
    padding: 12px 16px;
    text-align: left;
  }

  header { gap: 0.4rem; min-height: 0; }
  h1 { font-size: 1.8rem; }
  .settings { justify-content: start; }
  .controls { gap: 0.6rem; justify-items: start; }
}
