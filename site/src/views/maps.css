svg { display: block; width: 100%; user-select: none; border-radius: var(--radius) }

.belly { background: light-dark(#e6d5a3, #6f6443); touch-action: none; cursor: grab }
.belly:active { cursor: grabbing }

.side { background: var(--muted) }
.side text { font-size: 17px; fill: light-dark(#7a5a50, #d9c3ba) }
.flank { fill: light-dark(#f3d3c6, #5b443d) }
.udder { fill: light-dark(#ebb5a7, #7d5a50) }
.wool { fill: light-dark(#faf4e6, #b9b09c); stroke: #a8976f; stroke-width: 1.5 }
.wool-edge { stroke: #7a6742; stroke-width: 2.5; stroke-linecap: round }

.region { fill: none; stroke: #9b6a5d; stroke-width: 1.5; stroke-dasharray: 6 4 }
.swept { fill: var(--swept) }
.part-swept { fill: var(--part-swept) }
.gas { fill: var(--gas); fill-opacity: 0.6; stroke: #4b3591; stroke-width: 2 }

.fan {
  fill: rgb(255 255 255 / 0.3);
  stroke: #17424a;
  stroke-width: 2.5;
  stroke-linejoin: round;
}

.side .fan { stroke: light-dark(#17424a, #cfe3e6) }

.handle rect { fill: #f7fafa; stroke: #17262b; stroke-width: 3 }
.handle .dot { fill: #16a673 }
.handle .halo { fill: rgb(23 38 43 / 0.14) }

.nudge {
  fill: none;
  stroke: #17424a;
  stroke-width: 5;
  stroke-linecap: round;
  stroke-linejoin: round;
}

@media (prefers-reduced-motion: no-preference) {
  .nudge { animation: nudge 1.1s ease-in-out infinite alternate }
}

@keyframes nudge { to { translate: 0 14px } }
