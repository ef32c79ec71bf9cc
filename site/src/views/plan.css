.plan {
  width: 88px;
  height: 88px;
  border-radius: 10px;
  background: var(--tile);
  fill: none;
  stroke-width: 2;
  stroke-linecap: round;
  stroke-linejoin: round;
}

.her-lights, .sight-line { stroke: #b9c7de; }

.sight-line { stroke-dasharray: 1 4; }

.own-boat { fill: var(--brass); }

.cabin { fill: var(--tile); }

.sail { stroke: #fff; }

.wind { stroke: #5cb8ff; }

text {
  fill: #5cb8ff;
  font-size: 13px;
  text-anchor: middle;
}
