.chart {
  /* However large the text, a marker stays in its own column. */
  --marker: min(clamp(1.3rem, 3.6cqw, 1.85rem), 100cqw / 13);
  position: relative;
  container-type: inline-size;
  height: clamp(17rem, min(42vw, 100dvh - 27rem), 28rem);
  overflow: hidden;
  border-radius: var(--radius);
  direction: ltr;
  user-select: none;
}

svg, .picker { position: absolute; inset: 0; width: 100%; height: 100% }
line, path { fill: none; vector-effect: non-scaling-stroke; stroke-linejoin: round }
line { stroke: var(--ink); stroke-opacity: 0.13; stroke-dasharray: 2 5 }
.halo { stroke: var(--card); stroke-opacity: 0.75; stroke-width: 6.5 }
.measured { stroke: var(--ruler); stroke-width: 3 }

.letter, .marker, .landing { position: absolute; translate: -50% -50%; font-weight: 650 }
.letter { top: 95%; color: var(--ink); font-size: 0.85rem }

.marker, .landing { width: var(--marker); height: var(--marker); border-radius: 50%; pointer-events: none }
.landing { border: 2px dashed var(--ink); background: color-mix(in srgb, var(--card) 45%, transparent) }

.marker {
  display: grid;
  place-items: center;
  border: 1.5px solid var(--ink);
  background: var(--card);
  color: var(--ink);
  font-size: calc(max(var(--marker), 1.3rem) * 0.52);
  line-height: 1;
}

.marker, .landing { z-index: 1 }
.marker.checked { border-color: var(--card); background: var(--ruler); color: var(--card) }
.marker.latest { outline: 2px solid var(--ink); outline-offset: 2px }

.picker { display: flex }

.picker input {
  flex: 1;
  width: 0;
  height: 100%;
  margin: 0;
  border: 0;
  border-radius: 0.4rem;
  appearance: none;
  background: none;
  box-shadow: none;
  cursor: pointer;
  outline-offset: -3px;
}

.picker input::before, .picker input::after { content: none }
.picker input:hover { background: rgb(255 255 255 / 0.14) }
.picker input:checked { background: rgb(255 255 255 / 0.18); box-shadow: inset 0 0 0 2px var(--ink) }

/* A contrast theme takes away shadows, and every background but its own. */
@media (forced-colors: active) {
  .picker input:checked { border: 2px solid CanvasText }
  .marker.checked { forced-color-adjust: none; border-color: Canvas; background: CanvasText; color: Canvas; outline-color: CanvasText }
}

@media (prefers-reduced-motion: no-preference) {
  .marker { transition: top 0.45s ease }
  path { transition: d 0.45s ease }
}
