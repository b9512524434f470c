.new-game { display: grid; grid-template-columns: minmax(0, 1fr) 18rem; gap: 1rem }

@media (max-width: 56rem) {
  .new-game { grid-template-columns: minmax(0, 1fr) }
}
