.bell-count {
  color: #b9c7de;
  font-size: 0.8rem;
  letter-spacing: 0.06em;
  text-transform: uppercase;
}

/* These are dim squares, so that they can't be taken for lamps. */
.bells {
  display: grid;
  flex: 1 1 120px;
  grid-template-columns: repeat(8, minmax(0, 1fr));
  gap: 4px;
  max-width: 188px;
  margin: 0;
  padding: 0;
  list-style: none;
}

.bells li {
  display: grid;
  place-content: center;
  min-height: 0;
  aspect-ratio: 1;
  margin: 0;
  border: 1px solid #ffffff26;
  border-radius: 4px;
  font-size: 0.75rem;
}

.bells .now { border-color: #ffffff99; }

.advice { margin-block: -6px 16px; }

/* layout.css sizes the hint, and keeps the end of the legend's line clear for it. */
.type-choice { position: relative; }

.hint {
  position: absolute;
  inset: 0 0 auto auto;
  width: var(--hint-width);
  height: var(--hint-height);
  min-height: 0;
  padding: 0;
}

/* It still has to say how many are left. */
.hint:disabled {
  border: 1px solid var(--line);
  background: none;
  color: var(--muted-foreground);
  opacity: 1;
}

/* The system's colors suit its own background, and these lie on the sea. */
@media (forced-colors: active) {
  .bells li {
    border-color: #b9c7de;
    background: var(--night);
    forced-color-adjust: none;
  }

  .bells .now {
    border-color: #fff;
    box-shadow: inset 0 0 0 2px #fff;
  }
}
