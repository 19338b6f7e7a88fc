.model {
  position: relative;
  margin: 0;
  color: var(--foreground);
  background: radial-gradient(circle at 50% 40%, #1b3138, #0c171b);
  border-radius: 18px;
  container-type: inline-size;
}

svg { display: block; width: 100%; cursor: grab; touch-action: pan-y; user-select: none }
svg:active { cursor: grabbing }
text { font-size: 11px; text-anchor: middle; fill: #e8c4b8 }
.leader { stroke: #e8c4b8; stroke-width: 0.7; stroke-dasharray: 1.5 2; opacity: 0.8 }

.far-wall, .near-wall { fill: #4fd1c0; stroke: #4fd1c0; stroke-width: 0.4; stroke-opacity: 0.3 }
.near-wall { opacity: 0.6 }
.missed { stroke: var(--part-swept); stroke-width: 1.6; stroke-linecap: round; opacity: 0.6 }
.missed.few { stroke-width: 4; opacity: 0.9 }

.flesh { fill: var(--lamb) }
.gas { fill: var(--gas); fill-opacity: 0.7; stroke: #e6ddff; stroke-width: 0.8 }
.shading { fill: url(#roundness) }

.letter {
  font-size: 14px;
  font-weight: bold;
  fill: var(--lamb);
  stroke: #0c171b;
  stroke-width: 3;
  paint-order: stroke;
}

.link { fill: none; stroke: white; stroke-width: 2.5; stroke-linecap: round }

.skin { fill: rgb(243 211 198 / 0.07); stroke: rgb(243 211 198 / 0.45); stroke-width: 0.8 }
.wool { fill: rgb(250 244 230 / 0.16); stroke: rgb(250 244 230 / 0.5); stroke-dasharray: 2 3 }
.fan { fill: rgb(255 255 255 / 0.1); stroke: rgb(255 255 255 / 0.6); stroke-width: 0.8 }
.probe { fill: white }

figcaption {
  position: absolute;
  inset: auto 8px 4px 14px;
  display: flex;
  align-items: center;
  gap: 14px;
  margin: 0;
  font-size: 0.85rem;
  pointer-events: none;
}

figcaption button { pointer-events: auto }
figcaption button + button { margin-left: -14px }
figcaption span { white-space: nowrap }
.key-missed:not(:has(+ .key-gas)), .key-gas { margin-right: auto }
.hint { margin-right: -10px }

@container (max-width: 440px) {
  .key-gas + .hint { display: none }
}

@container (max-width: 360px) {
  .hint { display: none }
}
