header {
  position: relative;
  display: flex;
  flex-wrap: wrap;
  align-items: center;
  justify-content: space-between;
  gap: 8px 20px;
  min-height: 76px;
  margin-bottom: 14px;
  padding: 6px 18px 10px;
  overflow: hidden;
  background: light-dark(#d6e7ea, #1d2f38);
  border-radius: 0 0 16px 16px;
  isolation: isolate;
}

svg { position: absolute; inset: auto 0 0; z-index: -1; width: 100%; height: 76px }
.far-hills { fill: light-dark(#b3c9d3, #2b414d) }
.sea { fill: light-dark(#a5cbd2, #24454f) }
.island { fill: light-dark(#93ac7e, #37503c) }
.pier { stroke: #6b5d4f; stroke-width: 3 }
.white { fill: #fbfaf5 }
.red { fill: #c8402f }
.hull { fill: #10181b }
.ferry { transition: translate 2s ease-in-out }

hgroup { align-self: start }
h1 { margin: 0; font-size: 1.65rem; line-height: 1.2 }
hgroup p { margin: 0; color: var(--foreground) }

ol { display: flex; gap: 6px; margin: 0; padding: 0 }

li {
  display: grid;
  width: 4rem;
  margin: 0;
  padding: 4px 0;
  font-size: 0.8rem;
  line-height: 1.3;
  text-align: center;
  background: color-mix(in srgb, var(--card) 72%, transparent);
  border-radius: 10px;
}

li b { font-size: 1rem }
li.done, li[aria-current="true"] { background: var(--card) }
li[aria-current="true"] { box-shadow: 0 0 0 2.5px var(--primary) }

@media (max-width: 1099px) {
  header { padding-bottom: 44px }
  svg { height: 48px }
  ol { flex: 1 1 20rem }
  li { flex: 1; width: auto }
}
