.sliders {
  display: grid;
  grid-template-columns: repeat(var(--slider-columns, 3), 1fr);
  gap: var(--slider-gap, 1.25rem);
  flex: 1;
}

label { gap: 0; min-width: 0 }
span { display: flex; justify-content: space-between; color: var(--muted-foreground) }
b { color: var(--foreground); font-variant-numeric: tabular-nums }
input { width: 100%; min-width: 0 }

.freeze {
  min-width: 7.5rem;
  height: 2.75rem;
  font-weight: 600;
  color: #0b2530;
  background: #8fd4ff;
  border: 0;
}

.freeze.frozen { background: #2fd39a }

.start { display: flex; align-items: center; width: 100% }

@media (max-width: 700px) {
  label { font-size: 0.75rem }
  .freeze { min-width: 4.5rem; padding: 0 }
  .freeze :global(svg) { display: none }
}
