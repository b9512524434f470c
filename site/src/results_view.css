.scores { display: grid; grid-template-columns: minmax(0, 1fr); gap: 0.5rem }

.replay { display: grid; grid-template-columns: 6.5rem minmax(0, 1fr); gap: 0.6rem; align-items: center; padding: 0.75rem 0.9rem }
.replay > * { margin: 0 }
.replay input { width: 100% }
.replay p { grid-column: 1 / -1; overflow-wrap: anywhere }
