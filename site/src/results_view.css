.scores { display: grid; grid-template-columns: minmax(0, 1fr); gap: 0.5rem }

.replay { display: grid; grid-template-columns: 6.5rem minmax(0, 1fr); gap: 0.6rem; align-items: center; padding: 0.75rem 0.9rem }
.replay > * { margin: 0 }
.replay input { width: 100% }
.replay p { grid-column: 1 / -1; overflow-wrap: anywhere }

/* This lets all of the table's columns fit on a tablet. Any narrower, and its rows are cards, whose padding holds their labels. */
@media (48rem < width <= 68rem) {
  .scores :global(th), .scores :global(td) { padding-inline: 0.35rem !important }
  .scores :global(th *) { white-space: normal }
}

/* For large text on a phone, as style.css explains. The guesses have names in them, so they go under their label. */
@media (width < 20rem), (360px <= width < 22.5rem) {
  .scores :global(td[data-label=Guesses]) { padding-inline-start: 0 !important }
  .scores :global(td[data-label=Guesses])::before { float: none !important; margin-inline-start: 0 !important }
}
