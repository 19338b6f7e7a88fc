@import "stet/look";

@palette { color: #1c6b6e; gray: warm }

:root {
  --radius: 12px;
  --font-heading: "Iowan Old Style", "Palatino Linotype", Palatino, Georgia, serif;
  --swept: #2a9d8f;
  --part-swept: #e9a93a;
  --gas: #b7a2f5;
}

html, body { background: light-dark(#f5f1e8, #171a1a) }

svg:focus:not(:focus-visible) { outline: none }

.shed { max-width: 1480px; margin-inline: auto; padding: 0 20px 20px }

.workspace {
  display: grid;
  grid-template-columns: minmax(0, 31fr) minmax(0, 64fr) minmax(0, 33fr);
  gap: 18px;
  align-items: start;
}

.cradle, .bench, .notes { display: grid; gap: 12px }

.coverage p { display: flex; justify-content: space-between; margin: 0 2px 6px }
.coverage b { font-variant-numeric: tabular-nums }

.scanner {
  display: grid;
  gap: 12px;
  padding: 12px;
  color: var(--foreground);
  background: linear-gradient(#2b3a3e, #1c282b);
  border-radius: 18px;
  box-shadow: 0 8px 24px rgb(20 30 30 / 0.25);
}

.panel { display: flex; flex-wrap: wrap; align-items: center; gap: 4px 20px; padding: 0 6px }

.sheet {
  display: grid;
  gap: 12px;
  padding: 16px;
  background: var(--card);
  border: 1px solid var(--border);
  border-radius: var(--radius);
}

.sheet h2 { margin: 0; font-size: 1.35rem }

/* A lamb has the same color wherever it appears. */
.lamb-0 { --lamb: rgb(255 176 72) }
.lamb-1 { --lamb: rgb(104 200 255) }
.lamb-2 { --lamb: rgb(255 140 196) }
.stray { --lamb: #c9c9c4 }

/* In the debrief the scanner shrinks, so that it and the model are in view together. In a narrower
   bench than this, that would leave the image under 300px wide. */
.bench { container-type: inline-size }

@container (min-width: 470px) {
  .debriefing .scanner { grid-template-columns: 2.3fr 1fr; align-items: center }

  .debriefing .panel {
    flex-flow: column;
    align-items: stretch;
    gap: 8px;
    --slider-columns: 1;
    --slider-gap: 4px;
    --start-direction: column;
    --message-height: 2lh;
  }
}

/* These are the vet's words. */
blockquote {
  margin: 0;
  padding: 0;
  font: italic 1.1rem/1.35 var(--font-heading);
  color: var(--foreground);
  border: 0;
}

.legend {
  display: flex;
  flex-wrap: wrap;
  gap: 0 16px;
  margin: 6px 2px 0;
  padding: 0;
  font-size: 0.85rem;
  list-style: none;
}

.legend li { margin: 0 }

.key-swept::before, .key-missed::before, .key-gas::before {
  content: "";
  display: inline-block;
  width: 10px;
  height: 10px;
  margin-right: 6px;
  border-radius: 2px;
}

.key-swept::before { background: var(--swept) }
.key-missed::before { background: var(--part-swept) }
.key-gas::before { background: var(--gas); border-radius: 50% }

/* On a tablet, the calls and the report go below the ewe and the scanner. */
@media (max-width: 1000px) {
  .workspace { grid-template-columns: minmax(0, 1fr) minmax(0, 2.2fr) }
  .notes { grid-column: 1 / -1 }
}

@media (max-width: 700px) {
  .shed { padding: 0 10px 16px }
  .workspace { grid-template-columns: minmax(0, 1fr) minmax(0, 1.8fr); gap: 10px }
  .scanner { gap: 8px; padding: 8px }
  .panel { gap: 10px 12px; padding: 0 2px; font-size: 0.8rem; --slider-gap: 10px }
}

/* In a short window the model pushes the image far down, so the ewe goes down beside it. */
@media (min-width: 560px) and (max-height: 620px) {
  .debriefing :is(.cradle, .bench) { align-self: end }
  .debriefing .coverage { order: -1 }
}

/* On an upright phone, the ewe goes right under the screen, so that a thumb can slide while the eye
   watches. From the image to the end of the probe's reach is then 1.27 widths and some 90px. */
@media (width < 560px), (max-width: 700px) and (min-height: 801px) {
  .workspace {
    display: flex;
    flex-direction: column;
    align-items: stretch;
    max-width: max(355px, (100svh - 98px) / 1.27);
    margin-inline: auto;
  }

  .bench { display: contents }
  .scanner { order: 1 }
  .cradle { order: 2; grid-template-columns: 1.25fr 1fr; align-items: center }
  .stills { order: 3 }
  .notes { order: 4 }
  .debriefing .notes { order: 0 }
}
