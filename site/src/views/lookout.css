.bell-count {
  color: #b9c7de;
  font-size: 0.8rem;
  letter-spacing: 0.06em;
  text-transform: uppercase;
}

/* These are dim squares, so that they can't be taken for lamps. */
.bells {
  display: flex;
  gap: 4px;
  margin: 0;
  padding: 0;
  list-style: none;
}

.bells li {
  display: grid;
  place-items: center;
  width: 20px;
  height: 20px;
  margin: 0;
  border: 1px solid #ffffff26;
  border-radius: 4px;
  font-size: 0.75rem;
}

.bells .now { border-color: #ffffff99; }

.advice { margin-block: -6px 16px; }

/* The hint shares the legend's line, so that it's beside the tiles and takes little room. */
.type-choice {
  --hint-width: 104px;
  --hint-height: 30px;
  position: relative;
}

.hint {
  position: absolute;
  inset: 0 0 auto auto;
  width: var(--hint-width);
  height: var(--hint-height);
  min-height: 0;
  padding: 0;
}

/* It still has to say how many are left. */
.hint:disabled {
  border: 1px solid var(--line);
  background: none;
  color: var(--muted-foreground);
  opacity: 1;
}

.console .type-choice :global(legend) {
  align-items: center;
  height: var(--hint-height);
  margin-bottom: 4px;
  padding-right: calc(var(--hint-width) + 10px);
}

/* A finger needs a taller button, and then the chosen type's description fits under the legend. */
@media (max-width: 1299px), (pointer: coarse) {
  .type-choice { --hint-height: 44px; }

  .console .type-choice :global(legend) {
    flex-direction: column;
    align-items: stretch;
    justify-content: center;
    gap: 0;
  }
}

/* The model gives up room to the choice of boat, and to the actions, so that a laptop shows all. */
form { --card-width: clamp(240px, 149dvh - 790px, 52dvh); }

@media (min-width: 761px) {
  .at-the-helm {
    --card-width: clamp(230px, 149dvh - 960px, 52dvh);
    gap: 6px;
  }

  .at-the-helm .advice { margin-bottom: 8px; }
}

/* On a phone the button comes after the model, so that she doesn't answer without seeing it. */
@media (max-width: 760px) {
  form .onward { position: static; }
}
