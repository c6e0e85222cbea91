.comparison { display: grid; grid-template-columns: minmax(0, 1fr); gap: 0.8rem; }
h2 { font-size: clamp(1.6rem, 2.6vw, 2rem); }
.finding { color: var(--foreground); }

.groups { display: grid; grid-template-columns: repeat(auto-fit, minmax(min(22rem, 100%), 1fr)); gap: 1.25rem; margin-block: 0.6rem; }
.group { display: grid; grid-template-columns: minmax(0, 1fr); gap: 0.5rem; padding: clamp(0.9rem, 2vw, 1.4rem); border: 1px solid var(--border); border-radius: 8px; background: var(--card); }

header { display: flex; gap: 1rem; align-items: center; margin-bottom: 0.4rem; }
h3 { margin: 0; font-size: 1rem; }
.emblem { flex: none; width: 3.75rem; border-radius: 4px; }
.mean { color: var(--muted-foreground); }
.mean :global(b) { font: 500 2rem/1.2 var(--font-heading); white-space: normal; }

.axis { display: grid; grid-template-columns: repeat(2, minmax(0, 1fr)); gap: 1rem; margin-inline: 7rem 3.75rem; color: var(--muted-foreground); font-size: 0.75rem; white-space: nowrap; }
.axis :first-child { justify-self: end; }

ul { margin: 0; padding: 0; list-style: none; }
li { display: grid; grid-template-columns: 7rem minmax(0, 1fr) 3.75rem; align-items: center; margin: 0; font-size: 0.88rem; }
li span { color: var(--muted-foreground); }
li :global(b) { text-align: right; font-variant-numeric: tabular-nums; }
li svg { width: 100%; height: 26px; overflow: visible; }

.bar { fill: var(--lean); }
.truth { stroke: var(--brass); stroke-width: 2; }
.average { stroke: #fff; stroke-width: 1.5; stroke-dasharray: 2 4.5; }
