.summary {
  max-width: 38rem;
  margin: 28px auto;
  padding: 24px;
  gap: 18px;
  outline: none;
  --background: var(--card);
}

header { display: flex; align-items: center; gap: 18px }
svg { flex: none; width: 110px; padding: 8px; background: #e6d5a3; border-radius: var(--radius) }
.summary h2 { font-size: 2rem; line-height: 1.2 }
p { margin: 0 }

.choices { display: flex; flex-wrap: wrap; gap: 10px }
.choices button { flex: 1 1 12rem }
