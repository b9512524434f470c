.pushes { display: grid; gap: 0.5rem }
.push { display: grid; grid-template-columns: 7.6rem minmax(0, 1fr); gap: 0.4rem; align-items: center }
.push p { font-size: 0.82rem; line-height: 1.25 }
button { padding-inline: 0.5rem; white-space: nowrap }
button:enabled { border-color: var(--primary); background: var(--primary); color: var(--primary-foreground) }
button:enabled:hover { filter: brightness(1.15) }

/* For large text on a phone, as style.css explains. */
@media (width < 20rem), (360px <= width < 22.5rem) {
  .pushes { gap: 0.9rem }
  .push { grid-template-columns: minmax(0, 1fr); gap: 0.25rem }
}
