.bulb {
  width: 10px;
  height: 10px;
  border: 1px solid var(--lamp);
  border-radius: 50%;
}

.bulb.seen {
  background: var(--lamp);
  box-shadow: 0 0 8px var(--lamp);
}

/* A smaller card leaves room for the list of lamps. */
.console {
  --card-width: max(42dvh, 200px);
  gap: 12px;
}
