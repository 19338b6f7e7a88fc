.screen { position: relative; background: #030607; border-radius: 8px; user-select: none }

/* The image is at least 80px shorter than the window, since the probe beside it can go that far
   above it. */
.screen { width: min(100%, max(300px, (100svh - 80px) * 640 / 420)); margin-inline: auto }

.screen :global(canvas) { display: block; width: 100% }
svg { position: absolute; inset: 0; width: 100%; height: 100%; border-radius: 8px }

/* A double tap mustn't zoom the page. */
svg { touch-action: manipulation }

text { font: 14px ui-monospace, monospace; fill: #9db3b5 }
.ruler { fill: #9db3b5; text-anchor: middle }
.side-mark { fill: #2fd39a }

.mode { text-anchor: end; font-weight: bold; letter-spacing: 0.08em; fill: #2fd39a }
.frozen .mode { fill: #8fd4ff }
.frozen { box-shadow: 0 0 0 2px #8fd4ff }
svg { cursor: pointer }
.frozen svg { cursor: none }

.crosshair {
  stroke: #fff3a8;
  stroke-width: 2;
  filter: drop-shadow(0 0 1px black);
  pointer-events: none;
}

.patient { font-weight: bold; fill: #e4eeee }
.name { font-size: 16px; fill: #fff3a8 }

@media (max-width: 700px) {
  text, .name { font-size: 18px }
}
