.clues { padding: 0.75rem 0.9rem }
h2, summary { margin: 0; padding: 0; font-size: 1rem; font-weight: 600 }
p { margin: 0; font-size: 0.82rem }

ul, ol { display: grid; gap: 0.35rem; margin: 0.5rem 0 0; padding: 0; list-style: none }
li { display: grid; grid-template-columns: minmax(0, 1fr) auto; gap: 0.5rem; align-items: center; margin: 0 }
.players li { grid-template-columns: auto minmax(0, 1fr) auto }
.who { display: grid; line-height: 1.15 }
small { color: var(--muted-foreground) }
.doing { color: var(--primary-text); font-weight: 600 }

/* A row has room for two lines, which only a long name outgrows, and the list for five whole rows. */
.moves { --row: 2.25rem; position: relative; grid-auto-rows: max-content; gap: 0 }
.moves li { min-height: var(--row); border-top: 1px solid var(--border) }
.moves.scrolls { height: calc(5 * var(--row)); overflow-y: scroll; scrollbar-width: thin }
.more { display: flex; align-items: center; justify-content: center; gap: 0.3rem; padding-top: 0.4rem; border-top: 1px solid var(--border) }
.move { font-size: 0.82rem; line-height: 1.2; overflow-wrap: anywhere }

/* For large text on a phone, as style.css explains. */
@media (width < 20rem), (360px <= width < 22.5rem) {
  li { grid-template-columns: minmax(0, 1fr); gap: 0.2rem }
  .players { gap: 0.8rem }
  .players li { grid-template-columns: auto minmax(0, 1fr); column-gap: 0.5rem }
  .players li > :global(.gains) { grid-column: 1 / -1 }
  .moves { --row: 3.25rem }
  .moves li { align-content: center; padding-block: 0.2rem }
}
