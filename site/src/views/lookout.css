.bell-count {
  color: #b9c7de;
  font-size: 0.8rem;
  letter-spacing: 0.06em;
  text-transform: uppercase;
}

/* These are dim squares, so that they can't be taken for lamps. */
.bells {
  display: grid;
  flex: 1 1 120px;
  grid-template-columns: repeat(8, minmax(0, 1fr));
  gap: 4px;
  max-width: 188px;
  margin: 0;
  padding: 0;
  list-style: none;
}

.bells li {
  display: grid;
  place-content: center;
  min-height: 0;
  aspect-ratio: 1;
  margin: 0;
  border: 1px solid #ffffff26;
  border-radius: 4px;
  font-size: 0.75rem;
}

.bells .now { border-color: #ffffff99; }

.advice { margin-block: -6px 16px; }

form {
  --hint-width: 104px;
  --hint-height: 30px;
}

/* The hint shares the legend's line, so that it's beside the tiles and takes little room. */
.type-choice { position: relative; }

.hint {
  position: absolute;
  inset: 0 0 auto auto;
  width: var(--hint-width);
  height: var(--hint-height);
  min-height: 0;
  padding: 0;
}

/* It still has to say how many are left. */
.hint:disabled {
  border: 1px solid var(--line);
  background: none;
  color: var(--muted-foreground);
  opacity: 1;
}

.console .type-choice :global(legend) {
  align-items: center;
  height: var(--hint-height);
  margin-bottom: 4px;
  padding-right: calc(var(--hint-width) + 10px);
}

/* A finger needs a taller button, and then the chosen type's description fits under the legend. */
@media (max-width: 1279px), (max-width: 1299px) and (min-height: 760px), (pointer: coarse) {
  form { --hint-height: 44px; }

  .console .type-choice :global(legend) {
    flex-direction: column;
    align-items: stretch;
    justify-content: center;
    gap: 0;
  }
}

/* The height that the sizes below go by. A touch screen has larger words and buttons. */
form { --room: calc(100dvh - var(--notice-room, 0px)); }

@media (min-width: 1280px) {
  form { --room: calc(100dvh - 12px); }
}

@media (min-width: 1280px) and (pointer: coarse) {
  form { --room: calc(100dvh - 52px); }
}

/* The model gives up room to the choice of boat, and to the actions, so that a laptop shows all. */
form { --card-width: clamp(240px, 1.49 * var(--room) - 790px, 52dvh); }

@media (min-width: 761px) {
  /* In a short window, the portraits give up the room that the hint takes. */
  form { --portrait-height: clamp(48px, (var(--room) - 510px - var(--hint-height)) / 2, 76px); }

  .at-the-helm {
    --card-width: clamp(230px, 1.49 * var(--room) - 960px, 52dvh);
    gap: 6px;
  }

  .at-the-helm .advice { margin-bottom: 8px; }
}

/* In a laptop's window, the words go beside the model and the portraits shrink, so that the
   actions are clear of the big button. */
@media (min-width: 761px) and (max-height: 859px) {
  .at-the-helm {
    --card-width: clamp(220px, 0.74 * var(--room) - 300px, 250px);
    --portrait-height: clamp(36px, (var(--room) - 568px - var(--hint-height)) / 2, 76px);
  }

  .at-the-helm .heading-choice {
    display: grid;
    grid-template-columns: minmax(0, 1fr) var(--card-width);
    align-items: center;
    column-gap: 10px;
  }

  .at-the-helm .heading-choice :global(.turntable) { display: contents; }

  .at-the-helm .heading-choice :global(.helm) { grid-column: 1 / -1; }
}

/* In a shorter one, the tiles have a single row, and the model's buttons go beside it too. */
@media (min-width: 1280px) and (max-height: 759px) {
  form, .at-the-helm { --portrait-height: 76px; }

  form { --card-width: clamp(240px, 1.49 * var(--room) - 640px, 52dvh); }

  .at-the-helm { --card-width: clamp(220px, 1.49 * var(--room) - 670px, 300px); }

  .at-the-helm .heading-choice :global([role="slider"]) { grid-area: 1 / 2 / 3; }

  .at-the-helm .heading-choice :global(.helm) { grid-column: 1; }
}

/* On a phone the button comes after the model, so that she doesn't answer without seeing it. */
@media (max-width: 760px) {
  form .onward { position: static; }
}

/* The system's colors suit its own background, and these lie on the sea. */
@media (forced-colors: active) {
  .bells li {
    border-color: #b9c7de;
    background: var(--night);
    forced-color-adjust: none;
  }

  .bells .now {
    border-color: #fff;
    box-shadow: inset 0 0 0 2px #fff;
  }
}
