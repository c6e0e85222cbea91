.pool { display: grid; grid-template-columns: minmax(0, 1fr); gap: 1em; margin-top: 1em; padding-top: 1.75em; border-top: 1px solid var(--border); }
h2 { font-size: clamp(1.6rem, 2.6vw, 3rem); }

.middles { display: grid; grid-template-columns: repeat(auto-fit, minmax(min(14em, 100%), 1fr)); gap: 1em; }
.pool :global(table) { font-size: 1em; }
