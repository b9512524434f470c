.scores { display: grid; grid-template-columns: minmax(0, 1fr); gap: 0.5rem }

.replay { display: grid; grid-template-columns: 6.5rem minmax(0, 1fr); gap: 0.6rem; align-items: center; padding: 0.75rem 0.9rem }
.replay > * { margin: 0 }
.replay input { width: 100% }
.replay p { grid-column: 1 / -1; overflow-wrap: anywhere }

/* This lets all of the table's columns fit on a tablet. Any narrower, and its rows are cards, whose padding holds their labels. */
@media (48rem < width <= 68rem) {
  .scores :global(th), .scores :global(td) { padding-inline: 0.35rem !important }
  .scores :global(th *) { white-space: normal }
}
