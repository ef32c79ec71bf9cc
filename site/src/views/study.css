.bulb {
  width: 10px;
  height: 10px;
  border: 1px solid var(--lamp);
  border-radius: 50%;
}

.bulb.seen {
  background: var(--lamp);
  box-shadow: 0 0 8px var(--lamp);
}

/* A smaller card leaves room for the list of lamps. */
.console {
  --card-width: max(42dvh, 200px);
  gap: 12px;
}

/* A lamp keeps its color, in a dark ring so that a white one shows on a white page. */
@media (forced-colors: active) {
  .bulb, .bulb.seen {
    box-shadow: 0 0 0 2px var(--night);
    forced-color-adjust: none;
  }

  .bulb:not(.seen) { background: var(--night); }
}
