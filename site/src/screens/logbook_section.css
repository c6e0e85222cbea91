.logbook { display: grid; grid-template-columns: minmax(0, 1fr); gap: 1.5rem; outline: none; }
.logbook > .note { justify-self: center; text-align: center; }

.rides { display: grid; grid-template-columns: minmax(0, 1fr); gap: 0.8rem; container-type: inline-size; }
h2 { font-size: clamp(1.6rem, 2.6vw, 2rem); }
.overall { color: var(--foreground); }
.rides > :global(.shows) { margin-bottom: 0.8rem; font-size: 0.9rem; }
.rides :global(table) { max-width: 52rem; }

/* The columns' widths and their text are in pixels, but their padding is in rem, and is 3.75rem at
   most. So 5 pixels more for each pixel of font size over 16 covers the padding, with some to spare. */
.rides :global(th) { width: calc(var(--width) + 5 * max(0px, 1rem - 16px)); }

/* A table under 48rem becomes cards. Even when the font is small, it needs 854 pixels, or Remove
   would be out of view: 832 for the columns in logbook_section.stet, and 22 for a scroll bar. */
@container (width < 854px) {
  .rides :global(.in-pane) { max-width: 47rem; }
}
