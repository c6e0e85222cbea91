.pool { display: grid; grid-template-columns: minmax(0, 1fr); gap: 1em; margin-top: 1em; padding-top: 1.75em; border-top: 1px solid var(--border); }
h2 { font-size: clamp(1.6rem, 2.6vw, 3rem); }

.middles { display: grid; grid-template-columns: repeat(auto-fit, minmax(max(min(20em, 100%), 40%), 1fr)); gap: 1em; }
.explained { color: var(--muted-foreground); font-size: 0.9em; }

/* The rows stay rows on a phone, where cards would show four people at a time. */
.pool :global(table) { table-layout: auto; width: 100%; min-width: 0; font-size: clamp(0.8rem, 3.6vw, 1em); }
.pool :global(:is(th, th button)) { font-size: inherit; }
.pool :global(td.wrap) { min-width: 4.5em; max-width: none; white-space: normal; overflow-wrap: anywhere; }

@media (max-width: 520px) {
  .pool :global(:is(th, td)) { padding-inline: 0.2em; white-space: normal; }
  .pool :global(th:not([aria-sort$="scending"]) svg) { display: none; }
}
