.bell-count {
  color: #b9c7de;
  font-size: 0.8rem;
  letter-spacing: 0.06em;
  text-transform: uppercase;
}

/* These are dim squares, so that they can't be taken for lamps. */
.bells {
  display: flex;
  gap: 4px;
  margin: 0;
  padding: 0;
  list-style: none;
}

.bells li {
  display: grid;
  place-items: center;
  width: 20px;
  height: 20px;
  margin: 0;
  border: 1px solid #ffffff26;
  border-radius: 4px;
  font-size: 0.75rem;
}

.bells .now { border-color: #ffffff99; }

.hint { margin-block: -6px 16px; }

/* The model gives up room to the choice of boat, and to the actions, so that a laptop shows all. */
form { --card-width: clamp(240px, 149dvh - 790px, 52dvh); }

@media (min-width: 761px) {
  .at-the-helm {
    --card-width: clamp(230px, 149dvh - 960px, 52dvh);
    gap: 6px;
  }

  .at-the-helm .hint { margin-bottom: 8px; }
}

/* On a phone the button comes after the model, so that she doesn't answer without seeing it. */
@media (max-width: 760px) {
  form .onward { position: static; }
}
