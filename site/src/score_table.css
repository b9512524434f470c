.player, .guesses { white-space: normal }
.player { display: inline-flex; flex-wrap: wrap; align-items: center; gap: 0.15rem 0.5rem }
.badge { flex: none }
.held { color: var(--ruler); font-weight: 650; white-space: nowrap }
.total { font-size: 1.25rem }

.guesses { display: inline-flex; flex-wrap: wrap; gap: 0.15rem 0.75rem }
.guess { position: relative; display: inline-flex; align-items: center; gap: 0.15rem; color: var(--muted-foreground) }
.guess.right { color: light-dark(#17692f, #7ddc96); font-weight: 600 }
