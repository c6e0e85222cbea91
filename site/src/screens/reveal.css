.reveal {
  display: grid;
  grid-template-columns: minmax(0, 68rem);
  gap: 4rem;
  justify-content: center;
  padding: 2.25rem clamp(1rem, 4vw, 2.5rem) 4rem;
}

header { display: grid; gap: 0.7rem; margin-bottom: -2.5rem; }
h1 { font-size: clamp(1.9rem, 3vw, 2.4rem); outline: none; }
h1 b { font-weight: inherit; }
.for-a-class { display: grid; grid-template-columns: minmax(0, 1fr); gap: 0.75rem; justify-items: center; }
.lead { max-width: 56rem; }
