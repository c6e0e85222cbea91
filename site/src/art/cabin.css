.cabin { display: block; width: 100%; }

.surround { fill: var(--brass); }
.inlay { fill: none; stroke: var(--brass-dark); stroke-width: 2; }
.jamb { fill: #120d08; }
.sill { fill: #b08838; }
.face { fill: #0d1f1e; }
.needle, .sun { fill: var(--brass); }
.leaf { fill: #17403c; }
.ray { fill: none; stroke: var(--brass); stroke-width: 1.5; }

.floor-lamp {
  circle { fill: #17403c; stroke: var(--brass-dark); stroke-width: 1.5; transition: fill 200ms; }
  text { fill: var(--brass); font: 600 19px var(--font-heading); text-anchor: middle; }

  &.lit circle { fill: #ffe9ad; filter: drop-shadow(0 0 7px #ffce5c); }
  &.lit text { fill: #3a2a0a; }
}

.door { transform: translateX(calc(var(--opening) * -241px)); }

@media (prefers-reduced-motion: reduce) {
  .door { transform: none; opacity: calc(1 - var(--opening)); }
}
