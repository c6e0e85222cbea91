/* Sizes here and in each pool are in em, so that they grow to fill a projector. */
.class-page {
  display: grid;
  grid-template-columns: minmax(0, 68em);
  gap: 1.25em;
  justify-content: center;
  padding: 2.25em clamp(1rem, 4vw, 2.5rem) 4em;
  font-size: clamp(1rem, 1.3vw, 1.6rem);
}

header { display: grid; gap: 0.7em; }
h1 { font-size: clamp(1.9rem, 3vw, 3.2rem); }
h2 { font-size: 1.4em; }

.setup { display: grid; grid-template-columns: repeat(auto-fit, minmax(min(24em, 100%), 1fr)); gap: 1.25em 2.5em; align-items: start; }
.how-to ol { display: grid; gap: 0.5em; margin: 0.6em 0 0; padding-left: 1.4em; color: var(--muted-foreground); list-style: decimal; }
.how-to li { margin: 0; }
a { color: var(--brass); overflow-wrap: anywhere; }

label { grid-template-columns: minmax(0, 1fr); font-size: 1em; }
small { font-size: 0.85em; }
textarea { field-sizing: fixed; width: 100%; height: 12em; max-height: none; font-family: var(--font-mono, monospace); white-space: pre; }

.tally { color: var(--foreground); font-size: 1.1em; }

.left-out { max-height: 24em; margin: 0; padding: 0.4em 1em; overflow-y: auto; border-left: 3px solid var(--brass); background: var(--card); list-style: none; }
.left-out li { margin: 0; padding-block: 0.3em; }
.left-out code { display: block; padding: 0; background: none; color: var(--muted-foreground); font-size: 0.8em; word-break: break-all; }
