.bulb { fill: var(--lamp); }

.lamp-white .halo { fill: url(#glow-white); }
.lamp-red .halo { fill: url(#glow-red); }
.lamp-green .halo { fill: url(#glow-green); }

stop { stop-color: var(--lamp); }

.pair {
  display: grid;
  grid-template-columns: repeat(2, minmax(0, 1fr));
  gap: 10px;
}

.swatch svg {
  display: block;
  width: 100%;
  height: 92px;
  border-radius: 10px;
  background: var(--night);
}

/* The picture is small, so its lamps are drawn larger. */
.swatch .bulb { scale: 2; }

figcaption {
  margin-top: 4px;
  font-size: 0.85rem;
  line-height: 1.3;
}

figcaption small {
  display: block;
  color: var(--muted-foreground);
}

.letter {
  --gap: var(--letter-gap, 4.5px);
  translate: var(--gap) 0;
  fill: #fff;
  stroke: var(--night);
  stroke-width: 1.5;
  font: 700 var(--letter-size, 8px) var(--font-sans);
  paint-order: stroke;
  dominant-baseline: central;
}

.swatch {
  --letter-gap: 7px;
  --letter-size: 16px;
}

.letter.on-left {
  translate: calc(-1 * var(--gap)) 0;
  text-anchor: end;
}
