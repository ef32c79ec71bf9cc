.debrief { gap: 12px; }

h2 { font: 600 1.8rem/1.3 var(--font-heading); }

.why { font-size: 0.85rem; }

.facts small { display: block; }

.facts li > :last-child { flex: none; }

.fitting > :global(svg) {
  width: min(100%, max(48dvh, 200px));
  margin-inline: auto;
}

/* After a miss, this makes room for the two patterns above it. */
.fitting.small {
  display: grid;
  grid-template-columns: 2fr 1fr;
  align-items: center;
  gap: 10px;
}

figcaption {
  color: var(--muted-foreground);
  font-size: 0.8rem;
  text-align: center;
}

.small figcaption { text-align: left; }

.band {
  fill: none;
  stroke: #5cb8ff;
  stroke-width: 11;
}
