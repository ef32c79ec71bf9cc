/* The drawing has to fill this exactly, since the pointer is measured against it. In a short
   window it shrinks, to leave room for the rest of the form. */
[role="slider"] {
  width: min(100%, var(--card-width, clamp(240px, 149dvh - 720px, 52dvh)));
  margin-inline: auto;
  border-radius: 16px;
  cursor: grab;
  touch-action: none;
}

.held { cursor: grabbing; }

.helm {
  display: flex;
  align-items: center;
  justify-content: space-between;
}

.helm button { touch-action: manipulation; }

.readout {
  color: var(--muted-foreground);
  text-align: center;
}

.readout b {
  color: var(--brass);
  font-variant-numeric: tabular-nums;
}

@media (max-width: 760px) {
  [role="slider"] { width: min(76%, max(52dvh, 200px)); }
  .readout { font-size: 0.85rem; }
}
