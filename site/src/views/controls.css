.sliders { display: grid; grid-template-columns: repeat(3, 1fr); gap: 1.25rem; flex: 1 }
label { gap: 0; min-width: 0 }
span { display: flex; justify-content: space-between; color: var(--muted-foreground) }
b { color: var(--foreground); font-variant-numeric: tabular-nums }
input { width: 100%; min-width: 0 }
