.bulb { fill: var(--lamp); }

.lamp-white .halo { fill: url(#glow-white); }
.lamp-red .halo { fill: url(#glow-red); }
.lamp-green .halo { fill: url(#glow-green); }

stop { stop-color: var(--lamp); }

/* A gradient stops working in an element that has `display: none`. */
.glows {
  position: absolute;
  width: 0;
  height: 0;
}
