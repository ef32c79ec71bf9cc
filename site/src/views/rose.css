svg {
  display: block;
  width: min(100%, 460px);
  margin-inline: auto;
}

.petal path {
  stroke: var(--background);
  stroke-width: 3;
}

.unseen path { fill: var(--tile); }
.sure path { fill: var(--right); }
.shaky path { fill: var(--brass); }
.lost path { fill: #ff8068; }

text { dominant-baseline: central; }

.score {
  fill: var(--night);
  font-size: 13px;
  font-weight: 700;
  text-anchor: middle;
}

.name {
  fill: #b9c7de;
  font-size: 12px;
}

.hub { fill: var(--background); }

.boat { fill: #b9c7de; }

@media (forced-colors: active) {
  .name { fill: CanvasText; }
}
