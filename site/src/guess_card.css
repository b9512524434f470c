.guessing { display: grid; gap: 0.6rem; padding: 0.9rem; overflow-wrap: anywhere }
.guessing > * { margin: 0 }
form.guessing { border-color: var(--primary-text); box-shadow: 0 0 0 1px var(--primary-text) }
button { justify-self: stretch }
strong { color: var(--ruler) }

.rival { display: grid; grid-template-columns: minmax(0, 1fr) repeat(4, 2.4rem); gap: 0.3rem; align-items: center }
.name { font-weight: 600; line-height: 1.2 }
label { position: relative; display: block }
input { position: absolute; inset: 0; width: 100%; height: 100%; margin: 0; opacity: 0; cursor: pointer }

label span {
  display: grid;
  place-items: center;
  height: 2.4rem;
  border: 1.5px solid var(--ruler);
  border-radius: var(--radius);
  color: var(--ruler);
  font-weight: 650;
}

input:checked + span { background: var(--ruler); color: var(--card) }
input:focus-visible + span { outline: 2px solid var(--foreground); outline-offset: 2px }
input:disabled { cursor: not-allowed }
input:disabled + span { border-style: dashed; opacity: 0.35 }

/* A contrast theme would take away the background that marks a choice. */
@media (forced-colors: active) {
  input:checked + span { forced-color-adjust: none; border-color: Highlight; background: Highlight; color: HighlightText; outline-color: CanvasText }
}

/* For large text on a phone, as style.css explains. */
@media (width < 20rem), (360px <= width < 22.5rem) {
  .rival { grid-template-columns: repeat(4, minmax(0, 1fr)) }
  .name { grid-column: 1 / -1 }
}
