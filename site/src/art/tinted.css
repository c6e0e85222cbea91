.hatching { position: absolute; width: 0; height: 0; }
.imagined-ink { fill: #f0287f; }
.lost-ink { fill: #0b8bf0; }

.tinted { display: block; width: 100%; }
.neither { fill: #081413; fill-opacity: 0.6; }
.imagined, .lost { animation: tint 900ms 300ms backwards; }

@keyframes tint { from { opacity: 0; } }

.shown, .shown-shadow, .answer { fill: none; }
.shown { stroke: #ffd76e; stroke-width: 1; }
.shown-shadow { stroke: #120d08; stroke-width: 1.9; }
.answer { stroke: #fff; stroke-width: 0.8; stroke-dasharray: 3 2; }

.edge-label {
  rect { fill: var(--lean); stroke: var(--night); }
  text { fill: var(--night); font-size: 11px; font-weight: 700; text-anchor: middle; }
}

/* On a phone they'd be too small to read, and the list below has the same numbers. */
@media (max-width: 520px) { .edge-label { display: none; } }
