.ask { display: flex; flex-wrap: wrap; gap: 0.5em 1.25em; align-items: center; }
.ask button { height: auto; padding: 0.6em 1.5em; border: 1px solid var(--brass); border-radius: 2em; background: none; color: var(--brass); font-size: 1em; }
.ask button:hover { background: var(--muted); }
.ask p { flex: 1 1 18em; color: var(--muted-foreground); font-size: 0.9em; }

.class-kitchens { display: grid; gap: 0.6em; }
h3 { margin: 0; outline: none; font: 500 1.4em var(--font-heading); }

.keys { display: flex; flex-wrap: wrap; gap: 0.3em 1.5em; color: var(--muted-foreground); }
.key { display: flex; gap: 0.5em; align-items: center; }
.key::before { content: ""; width: 1.3em; height: 0.9em; }
.key-shown::before { border: 3px solid #ffc933; }
.key-framed::before { border: 1px solid #fff; }

.floors { display: grid; grid-template-columns: repeat(auto-fit, minmax(max(min(20em, 100%), 40%), 1fr)); gap: 1em; }
figure { margin: 0; }
figure > svg { display: block; width: 100%; }
figcaption { margin-top: 0.3em; color: var(--muted-foreground); font-size: 0.9em; }

/* The room is dimmed so that white lines show on it, and twice over outside the doors' view. */
.dimmed { fill: #081413; fill-opacity: 0.45; }
.shown, .shown-shadow, .framed { fill: none; vector-effect: non-scaling-stroke; }
.shown { stroke: #ffc933; stroke-width: 0.18em; }
.shown-shadow { stroke: #120d08; stroke-width: 0.3em; }
.framed { stroke: #fff; stroke-width: 0.08em; }
