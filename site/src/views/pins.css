g { pointer-events: none }
path { fill: var(--lamb, #fff3a8); stroke: #17262b; stroke-width: 1.5 }
circle { fill: var(--lamb, #fff3a8) }
text { font: bold 15px var(--font-sans); text-anchor: middle; fill: #17262b }
