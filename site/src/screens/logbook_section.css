.logbook { display: grid; grid-template-columns: minmax(0, 1fr); gap: 1.5rem; outline: none; }
.logbook > .note { justify-self: center; text-align: center; }

.rides { display: grid; grid-template-columns: minmax(0, 1fr); gap: 0.8rem; container-type: inline-size; }
h2 { font-size: clamp(1.6rem, 2.6vw, 2rem); }
.overall { color: var(--foreground); }
.rides > :global(.shows) { margin-bottom: 0.8rem; font-size: 0.9rem; }
.rides :global(table) { max-width: 52rem; }

/* The columns' widths are in pixels, and their padding is in rem, so large text needs them wider. */
.rides :global(th) { width: calc(var(--width) + 5 * max(0px, 1rem - 16px)); }

/* A table under 48rem becomes cards. Even when the text is small, it needs 832 pixels for its
   columns and more for a scroll bar, or Remove would be out of view. */
@container (width < 854px) {
  .rides :global(.in-pane) { max-width: 47rem; }
}
