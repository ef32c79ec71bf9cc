/* The drawing has to fill this exactly, since the pointer is measured against it. The form
   or the study sets --card-width, to leave room for the rest. */
[role="slider"] {
  width: min(100%, var(--card-width));
  margin-inline: auto;
  border-radius: 16px;
  cursor: grab;
  touch-action: none;
}

.held { cursor: grabbing; }

.turn-buttons {
  display: flex;
  align-items: center;
  justify-content: space-between;
}

.turn-buttons button { touch-action: manipulation; }

.readout {
  color: var(--muted-foreground);
  text-align: center;
}

.readout b {
  color: var(--brass);
  font-variant-numeric: tabular-nums;
}

/* A phone scrolls to the model, so it needn't leave room for the rest. */
@media (max-width: 760px) {
  [role="slider"] { width: min(76%, max(52dvh, 200px)); }
  .readout { font-size: 0.85rem; }
}
