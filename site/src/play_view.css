.card { padding: 0.75rem 0.9rem }
.turn { display: grid; grid-template-rows: auto 1fr; gap: 0.6rem; min-height: 9.75rem }
.turn.mine { border-color: var(--primary-text); box-shadow: 0 0 0 1px var(--primary-text) }
.last-move { font-weight: 600; overflow-wrap: anywhere }
.hint { display: flex; align-items: center; gap: 0.5rem }

.secret { display: flex; align-items: center; justify-content: space-between; gap: 0.5rem }
.secret strong { color: var(--ruler) }

/* For large text on a phone, as style.css explains. */
@media (width < 20rem), (360px <= width < 22.5rem) {
  .secret { flex-wrap: wrap }
}
