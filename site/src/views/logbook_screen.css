.stats { grid-template-columns: repeat(3, minmax(0, 1fr)); }

.stats.four { grid-template-columns: repeat(4, minmax(0, 1fr)); }

.confusions {
  display: grid;
  grid-template-columns: minmax(0, 5fr) minmax(0, 6fr);
  gap: 24px 40px;
}

.troubles {
  display: grid;
  grid-template-columns: repeat(auto-fill, minmax(min(100%, 320px), 1fr));
  gap: 14px;
  margin: 12px 0 0;
  padding: 0;
  list-style: none;
}

.troubles li {
  display: grid;
  grid-template-rows: auto 1fr auto;
  gap: 8px;
  margin: 0;
  padding: 12px;
  border: 1px solid var(--line);
  border-radius: 14px;
  background: var(--card);
}

.scene {
  display: grid;
  grid-template-columns: auto minmax(0, 1fr);
  gap: 10px;
}

.owed {
  color: var(--brass);
  font-size: 0.85rem;
}

footer {
  display: flex;
  flex-wrap: wrap;
  align-items: center;
  justify-content: space-between;
  gap: 12px;
}

@media (max-width: 900px) {
  .confusions { grid-template-columns: minmax(0, 1fr); }
}

@media (max-width: 760px) {
  .stats.four { grid-template-columns: repeat(2, minmax(0, 1fr)); }
}
