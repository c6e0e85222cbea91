.history { display: grid; grid-template-columns: minmax(0, 1fr); gap: 1.5rem; outline: none; }
.history > .note { justify-self: center; text-align: center; }

.rides { display: grid; grid-template-columns: minmax(0, 1fr); gap: 0.8rem; }
h2 { font-size: clamp(1.6rem, 2.6vw, 2rem); }
.overall { color: var(--foreground); }
.rides > :global(.shows) { margin-bottom: 0.8rem; font-size: 0.9rem; }
.rides :global(table) { max-width: 54rem; }
b { white-space: nowrap; }
