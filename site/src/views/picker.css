fieldset {
  min-width: 0;
  margin: 0;
  padding: 0;
  border: 0;
}

legend {
  display: flex;
  align-items: baseline;
  justify-content: space-between;
  gap: 12px;
  width: 100%;
  white-space: nowrap;
}

legend small {
  overflow: hidden;
  color: var(--brass);
  font: 400 0.8rem var(--font-sans);
  text-overflow: ellipsis;
}

.tiles {
  display: grid;
  grid-template-columns: repeat(4, minmax(0, 1fr));
  gap: 6px;
}

label {
  position: relative;
  display: flex;
  flex-direction: column;
  align-items: center;
  gap: 4px;
  padding-bottom: 4px;
  overflow: hidden;
  border: 1px solid var(--line);
  border-radius: 10px;
  background: var(--tile);
  font-size: 0.75rem;
  font-weight: 500;
  line-height: 1.25;
  text-align: center;
  transition: background 0.15s, border-color 0.15s;
}

label:not(.crossed-out):hover { background: var(--tile-hover); }

label:has(:checked) {
  border-color: var(--brass);
  background: var(--tile-hover);
  box-shadow: 0 0 0 1px var(--brass);
  color: var(--brass);
}

label:has(:focus-visible) {
  outline: 2px solid var(--foreground);
  outline-offset: 2px;
}

/* The radio button covers its tile unseen, and keeps its keys and its role. */
input {
  position: absolute;
  inset: 0;
  width: 100%;
  height: 100%;
  margin: 0;
  opacity: 0;
  cursor: pointer;
}

.crossed-out, input:disabled { cursor: not-allowed; }

.crossed-out {
  color: var(--muted-foreground);
  text-decoration: line-through;
}

.crossed-out svg {
  filter: grayscale(1);
  opacity: 0.25;
}

svg {
  width: 100%;
  max-height: var(--portrait-height, 76px);
  background: linear-gradient(#2e3d6e, #8b8fb8 88%, #3d5080 88%);
}

@media (forced-colors: active) {
  .tiles label:has(input:checked) {
    border-color: Highlight;
    outline-color: CanvasText;
    background: Highlight;
    box-shadow: 0 0 0 3px Highlight;
    color: HighlightText;
    forced-color-adjust: none;
  }

  .tiles label:has(:focus-visible) { outline-offset: 4px; }
}
