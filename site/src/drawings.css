.picture {
  display: grid;
  flex: none;
  width: var(--picture-size, 4rem);
  height: var(--picture-size, 4rem);
  padding: calc(var(--picture-size, 4rem) * 0.1);
  border-radius: 22%;
  background: color-mix(in srgb, var(--fabric) 16%, var(--secondary));
}
.picture svg { width: 100%; height: 100% }
.cloth { fill: var(--fabric); stroke: color-mix(in srgb, var(--fabric) 65%, black); stroke-width: 1.2; stroke-linejoin: round }

/* The thread is dark on a light cloth, and light on a dark one. */
.stitches {
  fill: none;
  stroke: oklch(from var(--fabric) clamp(0.4, (0.68 - l) * 100, 0.95) 0.03 h);
  stroke-width: 1;
  stroke-dasharray: 2 1.6;
  stroke-linecap: round;
}

.seam { display: flex; align-items: center; gap: 3px; height: 1rem }
.sewing {
  flex-basis: 2px;
  height: 100%;
  background: repeating-linear-gradient(90deg, var(--input) 0 5px, transparent 5px 9px) center / 100% 2px no-repeat;
}
.sewing.done { background: linear-gradient(var(--ring), var(--ring)) center / 100% 4px no-repeat }
.fitting { flex: 0 1 0.9rem; aspect-ratio: 1; border: 2px solid var(--warning-mark); border-radius: 50%; background: var(--warning-soft) }
.fitting.done { border-color: var(--ring); background: var(--ring) }
