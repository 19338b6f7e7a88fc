ul {
  display: grid;
  grid-template-columns: repeat(auto-fill, minmax(min(14rem, 100%), 1fr));
  gap: 10px;
  margin: 0;
  padding: 0;
}

li { display: flex; align-items: center; gap: 12px; margin: 0 }
p { display: grid; margin: 0 }

.window {
  position: relative;
  flex: none;
  width: 88px;
  height: 88px;
  overflow: hidden;
  background: #030607;
  border-radius: 8px;
}

.window div { position: absolute }
.window :global(canvas) { display: block; width: 100% }
