.sliders {
  display: grid;
  grid-template-columns: repeat(var(--slider-columns, 3), 1fr);
  gap: var(--slider-gap, 1.25rem);
  flex: 1;
}

label { gap: 0; min-width: 0 }
span { display: flex; justify-content: space-between; color: var(--muted-foreground) }
b { color: var(--foreground); font-variant-numeric: tabular-nums }
input { width: 100%; min-width: 0 }

.freeze {
  min-width: 7.5rem;
  height: 2.75rem;
  font-weight: 600;
  color: #0b2530;
  background: #8fd4ff;
  border: 0;
}

.freeze.frozen { background: #2fd39a }

.start {
  display: flex;
  flex-direction: var(--start-direction, row);
  gap: 4px 12px;
  width: 100%;
}

.start button { flex: none; background: rgb(143 212 255 / 0.2) }

/* The message's room is kept for it, so that nothing moves under the pointer when it comes. */
.start p {
  align-self: center;
  min-height: var(--message-height, 1lh);
  margin: 0;
  font-size: 0.85rem;
  line-height: 1.2;
  color: #2fd39a;
}

@media (max-width: 700px) {
  label { font-size: 0.75rem }
  .freeze { min-width: 4.5rem; padding: 0 }
  .freeze :global(svg) { display: none }
}
