form { align-content: start }

.shores { display: grid; grid-template-columns: repeat(4, 1fr); gap: 0.75rem; padding: 0; border: 0 }
.shores label { position: relative; display: grid; grid-template-columns: 1fr; gap: 0.4rem; cursor: pointer }
.shores input { position: absolute; inset: 0; width: 100%; height: 100%; margin: 0; opacity: 0; cursor: pointer }
.picture { display: block; aspect-ratio: 3 / 2; overflow: hidden; border-radius: var(--radius) }
input:checked + .picture { outline: 3px solid var(--primary-text); outline-offset: 2px }
input:focus-visible + .picture { outline-style: dashed }

.paces { display: flex; flex-flow: row wrap; gap: 0.5rem 1.5rem; padding: 0; border: 0 }

.code { height: 3rem; font-size: 1.25rem; letter-spacing: 0.15em; text-align: center; text-transform: uppercase }

@media (max-width: 40rem) {
  .shores { grid-template-columns: repeat(2, 1fr) }
}
