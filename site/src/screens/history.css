.history { display: grid; grid-template-columns: minmax(0, 1fr); gap: 1.5rem; outline: none; }
.history > .note { justify-self: center; text-align: center; }

.rides { display: grid; grid-template-columns: minmax(0, 1fr); gap: 0.8rem; }
h2 { font-size: clamp(1.6rem, 2.6vw, 2rem); }
.overall { color: var(--foreground); }
.rides > :global(.shows) { margin-bottom: 0.8rem; font-size: 0.9rem; }
.rides :global(table) { max-width: 52rem; }
b { white-space: nowrap; }

/* A table under 48rem becomes cards. Here its columns wouldn't fit, and Remove would be out of view. */
@media (max-width: 58rem) {
  .rides :global(.in-pane) { max-width: 47rem; }
}
