.new-game { display: grid; grid-template-columns: minmax(0, 1fr) 18rem; gap: 1rem; margin-top: 1.5rem }

@media (max-width: 56rem) {
  .new-game { grid-template-columns: minmax(0, 1fr) }
}

.current {
  display: grid;
  grid-template-columns: repeat(auto-fill, minmax(min(20rem, 100%), 1fr));
  gap: 1rem;
  padding: 0;
  list-style: none;
}

.current li { display: grid; margin: 0 }
.game { display: grid; grid-template-columns: 8rem minmax(0, 1fr); gap: 0; padding: 0; overflow: hidden; color: inherit; text-decoration: none }
.game:hover, .game.waiting { border-color: var(--primary-text) }
.game.waiting { box-shadow: 0 0 0 1px var(--primary-text) }
.game > * { margin: 0 }
.about { display: grid; grid-template-columns: minmax(0, 1fr); align-content: center; justify-items: start; gap: 0.3rem; padding: 0.75rem 0.9rem; overflow-wrap: anywhere }

/* On a narrow card this wraps between its three parts, and never inside a fraction. */
.own-ruler > * { white-space: nowrap }
.own-ruler b { color: var(--ruler) }

/* The narrowest phones need some of the picture's room for the words. */
@media (max-width: 22rem) {
  .game { grid-template-columns: 6rem minmax(0, 1fr) }
}

/* For large text on a phone, as style.css explains. */
@media (width < 20rem), (360px <= width < 22.5rem) {
  .game { grid-template-columns: minmax(0, 1fr); grid-template-rows: 4rem auto }
}
