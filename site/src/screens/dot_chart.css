.chart { margin: 0; padding: 0.7em 1.1em; border: 1px solid var(--border); border-radius: 8px; background: var(--card); }

.middle { display: flex; gap: 1em; align-items: baseline; justify-content: space-between; margin: 0; color: var(--foreground); font-size: 1em; font-weight: 600; }
.middle :global(b) { font: 500 2em/1.2 var(--font-heading); }

svg { display: block; width: 100%; }
circle { fill: var(--lean); stroke: var(--card); stroke-width: 0.6; stroke-opacity: 0.5; }
.baseline { fill: none; stroke: var(--muted-foreground); }
.truth { stroke: var(--brass); stroke-width: 1.5; }
.median { stroke: #fff; stroke-width: 1.5; stroke-dasharray: 2 3; }

.axis { display: grid; grid-template-columns: 1fr auto 1fr; color: var(--muted-foreground); font-size: 0.85em; line-height: 1.25; }
.axis b { display: block; font-weight: 600; }
.axis > :last-child { text-align: right; }
