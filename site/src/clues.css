.clues { padding: 0.75rem 0.9rem }
h2, summary { margin: 0; padding: 0; font-size: 1rem; font-weight: 600 }
p { margin: 0; font-size: 0.82rem }

ul, ol { display: grid; gap: 0.35rem; margin: 0.5rem 0 0; padding: 0; list-style: none }
li { display: grid; grid-template-columns: minmax(0, 1fr) auto; gap: 0.5rem; align-items: center; margin: 0 }
.players li { grid-template-columns: auto minmax(0, 1fr) auto }
.who { display: grid; line-height: 1.15 }
small { color: var(--muted-foreground) }
.doing { color: var(--primary-text); font-weight: 600 }

.moves { position: relative; max-height: 9rem; overflow-y: auto; scrollbar-width: thin }
.move { font-size: 0.82rem; line-height: 1.2; overflow-wrap: anywhere }
