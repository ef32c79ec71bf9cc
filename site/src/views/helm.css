.segmented {
  display: flex;
  width: 100%;
}

.segmented button {
  flex: 1;
  padding-inline: 4px;
}

.encounter {
  display: grid;
  grid-template-columns: auto minmax(0, 1fr);
  align-items: center;
  gap: 8px 12px;
}

#your-action { margin-bottom: 2px; }

#action-mark {
  padding-block: 10px;
  border-block: 1px solid var(--line);
}

#action-mark h2 { font: 600 1.4rem/1.3 var(--font-heading); }

.situation { font-size: 0.85rem; }

.ruling { grid-column: 1 / -1; }

.choices {
  display: flex;
  grid-column: 1 / -1;
  gap: 6px;
}

label {
  display: flex;
  flex: auto;
  align-items: center;
  gap: 6px;
  min-height: 44px;
  padding: 2px 8px;
  border: 1px solid var(--line);
  border-radius: 10px;
  background: var(--tile);
  font-size: 0.8rem;
  line-height: 1.2;
  cursor: pointer;
}

/* On a narrow screen, only the long label wraps. */
label:not(:last-child) { flex-shrink: 0; }

label:hover { background: var(--tile-hover); }

label:has(:checked) {
  border-color: var(--brass);
  color: var(--brass);
}

input {
  flex: none;
  margin: 0;
  scroll-margin-block: 16px;
}
