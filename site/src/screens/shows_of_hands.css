/* Sizes are in em, so that the class page can enlarge it for a projector. */
.shows { display: grid; grid-template-columns: repeat(auto-fit, minmax(min(20em, 100%), 1fr)); gap: 1em; }
.show { display: grid; gap: 0.5em; align-content: start; padding: 0.9em 1.1em; border: 1px solid var(--border); border-radius: 8px; background: var(--card); }

.question { font-weight: 600; }
.question small { display: block; color: var(--muted-foreground); font-size: 0.85em; font-weight: 400; }

.counts { display: grid; grid-template-columns: repeat(3, minmax(0, 1fr)); gap: 0.75em; margin: 0; padding: 0; list-style: none; }
.counts li { margin: 0; color: var(--muted-foreground); line-height: 1.25; }
.counts b { display: block; color: var(--foreground); font: 500 2em/1.2 var(--font-heading); }

.won { color: var(--brass); font-weight: 600; }
