.calls { display: grid; grid-template-columns: repeat(4, 1fr); gap: 6px }

button {
  display: grid;
  gap: 0;
  justify-items: center;
  height: auto;
  padding: 10px 0 8px;
  font-size: 0.85rem;
}

button:hover { border-color: var(--primary) }
b { font: bold 1.6rem/1.1 var(--font-sans); color: var(--primary-text) }
