.report { outline: none }

header {
  display: flex;
  flex-wrap: wrap;
  align-items: center;
  justify-content: space-between;
  gap: 4px 8px;
}

.findings { display: grid; gap: 6px; margin: 0; padding: 0 }
.findings:empty { display: none }

li {
  display: flex;
  flex-wrap: wrap;
  align-items: center;
  gap: 4px;
  margin: 0;
  padding: 6px 8px 6px 10px;
  background: color-mix(in srgb, var(--lamb) 16%, transparent);
  border-left: 5px solid var(--lamb);
  border-radius: 6px;
}

li div { display: grid; flex: 1 1 7rem }

.tag {
  width: 28px;
  height: 28px;
  padding: 0;
  font-weight: bold;
  text-align: center;
  color: #17262b;
  background: var(--lamb);
  border: 1.5px solid #17262b;
  border-radius: 50%;
}

.marks {
  display: grid;
  align-items: baseline;
  grid-template-columns: 1fr auto;
  gap: 4px 0;
  margin: 0;
}

dt { font-weight: normal; color: var(--muted-foreground) }
dd { margin: 0; text-align: right; font-variant-numeric: tabular-nums }

.total {
  padding-top: 6px;
  font-size: 1.15rem;
  font-weight: bold;
  color: var(--foreground);
  border-top: 1px solid var(--border);
}
