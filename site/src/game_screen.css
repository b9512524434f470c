/* It keeps its room on a computer player's turn, so that the chart doesn't jump. */
.clock { flex: none; min-width: 7.5em; min-height: 1.8em; margin: 0; font-size: 1.15rem }

@media (min-width: 48rem) {
  .clock { text-align: end }
}
