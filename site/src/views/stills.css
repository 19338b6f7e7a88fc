.stills { outline: none }
ol { display: grid; grid-template-columns: repeat(4, 1fr); gap: 10px; margin: 0; padding: 0 }
li { display: grid; grid-template-columns: 1fr auto; align-items: center; margin: 0 }
li span { padding-left: 4px }
p { margin: 0; color: var(--muted-foreground) }

.none {
  padding: 16px;
  text-align: center;
  border: 1.5px dashed var(--input);
  border-radius: var(--radius);
}

.still {
  position: relative;
  display: block;
  width: 100%;
  padding: 0;
  background: #030607;
  border-radius: 8px;
}

li .still { grid-column: 1 / -1 }
.still :global(canvas) { display: block; width: 100% }
.still svg { position: absolute; inset: 0; width: 100%; height: 100%; overflow: visible }

@media (max-width: 700px) {
  ol { grid-template-columns: repeat(3, 1fr) }
}
