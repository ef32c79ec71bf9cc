.help { width: min(680px, 100vw - 24px); max-width: none; }

h2 {
  outline: none;
  font: 600 1.5rem/1.3 var(--font-heading);
}

.faces {
  display: grid;
  grid-template-columns: repeat(auto-fit, minmax(120px, 1fr));
  gap: 10px;
}

ol { margin-block: 8px; }
