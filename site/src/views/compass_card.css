svg { overflow: visible; }

.compass-card {
  --letter-gap: 6px;
  --letter-size: 14px;
  display: block;
  width: 100%;
  user-select: none;
}

.edge { fill: #0f1a2c; }

.face {
  fill: #1d3150;
  stroke: #4d648a;
  stroke-width: 1.5;
}

.tick {
  stroke: #8ba0c2;
  stroke-width: 1.5;
}

.line-of-sight, .course {
  stroke: #8ba0c2;
  stroke-dasharray: 4 6;
}

.course { stroke: var(--brass); }

.arrow { fill: var(--brass); }

.arc {
  fill: var(--lamp);
  opacity: 0.16;
}

.arc.seen { opacity: 0.45; }

.arc.ring {
  fill: none;
  stroke: var(--lamp);
  stroke-width: 4;
}

.arc.ring.seen { opacity: 0.75; }

.model-lamp {
  fill: var(--lamp);
  stroke: var(--night);
  stroke-width: 0.8;
}

.you {
  fill: #b9c7de;
  font-size: 11px;
  font-weight: 600;
  letter-spacing: 0.1em;
  text-anchor: middle;
}

/* These lie on the page, whose color the system has chosen. */
@media (forced-colors: active) {
  .you { fill: CanvasText; }

  .arrow { stroke: CanvasText; }
}
