.glimpses {
  display: grid;
  grid-template:
    "words shaft" 5fr
    "controls shaft" 3fr
    / clamp(17rem, 32vw, 25rem) minmax(0, min(46rem, 100dvh - 5rem));
  column-gap: clamp(2rem, 5vw, 5rem);
  row-gap: 1.75rem;
  place-content: center;
  min-height: 100dvh;
  padding: 2rem;
}

header { grid-area: words; align-self: end; display: grid; gap: 1rem; }
h1 { font-size: clamp(2.4rem, 5vw, 4.2rem); }
h1 em { color: var(--brass); }

.shaft { grid-area: shaft; align-self: center; }

.controls { grid-area: controls; display: grid; gap: 1.5rem; place-content: start; justify-items: start; }
#seen-warning { color: var(--brass); text-wrap: balance; }
.settings { display: flex; flex-wrap: wrap; gap: 0.75rem 1.25rem; align-items: end; color: var(--muted-foreground); font-size: 0.9rem; }
.settings label { margin-bottom: 0.35rem; font-weight: inherit; }
.setting { display: grid; gap: 0.5rem; }

/* The offer to hand in makes the controls tall. That mustn't push the words or the elevator down. */
.glimpses:has(#seen-warning) {
  grid-template-rows: none;

  .shaft { align-self: start; }
  .controls { row-gap: 0.9rem; }
}

@media (max-width: 760px) {
  .glimpses {
    grid-template: "words" auto "shaft" auto "controls" auto / minmax(0, min(32rem, 100dvh - 2rem));
    gap: 1.25rem;
    align-content: start;
    padding: 1.25rem 1rem;
    text-align: center;
  }

  /* The words change length from floor to floor, and the doorway mustn't move when they do. */
  header { gap: 0.5rem; min-height: 11.5rem; align-content: center; }
  h1 { font-size: 1.9rem; }
  .settings { justify-content: center; }
  .controls { justify-content: center; justify-items: center; gap: 1rem; }
}

@media (max-height: 520px) and (orientation: landscape) {
  .glimpses {
    grid-template: "words shaft" auto "controls shaft" auto / minmax(0, min(24rem, 44vw)) minmax(0, calc(100dvh - 1.5rem));
    gap: 0.75rem 1.5rem;
    align-content: center;
    padding: 0.75rem 1rem;
    text-align: left;
  }

  header { gap: 0.4rem; min-height: 0; }
  h1 { font-size: 1.8rem; }
  .settings { justify-content: start; }
  .controls { gap: 0.6rem; justify-content: start; justify-items: start; }
}
