.sea {
  position: absolute;
  inset: 0;
  width: 100%;
  height: 100%;
  overflow: visible;
  background: var(--night);
}

.cloud {
  stroke: #ffd9c4;
  stroke-width: 5;
  stroke-linecap: round;
  opacity: 0.16;
}

.coast { fill: #77668f; }

.reflection { opacity: 0.34; }

.ripples {
  stroke: #ffd9c4;
  stroke-width: 0.6;
  stroke-linecap: round;
  opacity: 0.28;
}

@media (prefers-reduced-motion: no-preference) {
  .gliding .world { transition: translate 1.8s ease-in-out; }
  .daylight { animation: daybreak 1.8s ease-in-out; }
  .hull { animation: out-of-shadow 2.4s ease-in; }
  .ripples { animation: drift 7s ease-in-out infinite alternate; }
}

@keyframes daybreak { from { opacity: 0; } }

/* The hull is a silhouette against the sky before the light reaches its paint. */
@keyframes out-of-shadow { from, 35% { filter: brightness(0.08); } }

@keyframes drift { to { translate: 14px 0; } }

/* The picture is small here, so the lamps' letters are drawn larger. */
@media (max-width: 760px), (max-height: 359px) {
  .sea { --letter-size: 13px; }
}
