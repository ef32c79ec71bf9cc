#score { text-align: center; }

#score h2 { font-size: clamp(1.4rem, 4vw, 2.2rem); }

.action-score { font: 600 clamp(1.15rem, 3vw, 1.5rem)/1.4 var(--font-heading); }

.next-watch {
  width: min(100%, 360px);
  margin-inline: auto;
}

ol {
  display: grid;
  grid-template-columns: repeat(4, minmax(0, 1fr));
  gap: 18px 14px;
  margin: 0;
  padding: 0;
  list-style: none;
}

li { margin: 0; }

.picture {
  position: relative;
  margin-bottom: 6px;
  overflow: hidden;
  border-radius: 12px;
  aspect-ratio: 10 / 7;
}

.onward { justify-content: center; }

.onward .primary { max-width: 360px; }

@media (max-width: 760px) {
  ol {
    grid-template-columns: repeat(2, minmax(0, 1fr));
    font-size: 0.85rem;
  }
}
