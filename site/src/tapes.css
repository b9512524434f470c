.tapes { display: grid; gap: 0.15rem; direction: ltr }

/* A tape's marks line up with the chart's points, the first of which is half a column in. */
.tape {
  display: grid;
  grid-template-columns: minmax(0, 1fr);
  gap: 0.2rem;
  width: 100%;
  padding: 0.3rem calc(100% / 26) 0.45rem;
  border-radius: var(--radius);
}

.tape:hover { background: color-mix(in srgb, var(--ruler) 6%, transparent) }
.tape[aria-pressed=true] { background: color-mix(in srgb, var(--ruler) 11%, transparent) }

.caption { display: flex; align-items: center; gap: 0.6rem; font-size: 0.875rem; line-height: 1.3; white-space: nowrap }
.caption > strong { color: var(--ruler) }
.sum { margin-inline-start: auto }

.holder {
  padding: 0 0.55rem;
  border-radius: 1rem;
  background: var(--ruler);
  color: var(--card);
  font-size: 0.8rem;
  font-weight: 600;
  white-space: normal;
}

.gaps { display: flex; gap: 2px; padding: 0 2px; background: var(--ruler); border-radius: 3px; overflow: hidden }

.gaps span {
  flex: 1;
  background: color-mix(in srgb, var(--ruler) 20%, var(--card));
  font-size: 0.78rem;
  font-weight: 600;
  line-height: 1.25rem;
  text-align: center;
}

/* In a contrast theme, Stet's look would give the laid ruler text that only suits a highlight. It gets a frame instead. */
@media (forced-colors: active) {
  .tape[aria-pressed=true] {
    forced-color-adjust: auto;
    border-color: ButtonText;
    outline: 4px solid Highlight;
    outline-offset: -4px;
    background: ButtonFace;
    color: ButtonText;
  }

  .tape:focus-visible { outline-style: dashed }
  .gaps { gap: 0; padding: 0 }
  .gaps span { border-inline: 1px solid }
  .holder { border: 1px solid }
}

/* For large text on a phone, as style.css explains. */
@media (width < 20rem), (360px <= width < 22.5rem) {
  .caption { flex-wrap: wrap; row-gap: 0.1rem }
}
