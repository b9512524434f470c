const flat: Coast = [4, 4, 4, 4, 4, 4, 4, 4, 4, 4, 4, 4, 4]

// The first player digs a bay at E and deepens it. The second raises D, and later fills the bay in.
const moves: List<Move> = [
  Move { seat: 0, push: Push { point: 4, direction: :inland } },
  Move { seat: 1, push: Push { point: 3, direction: :seaward } },
  Move { seat: 0, push: Push { point: 4, direction: :inland } },
  Move { seat: 1, push: Push { point: 12, direction: :seaward } },
  Move { seat: 0, push: Push { point: 1, direction: :seaward } },
  Move { seat: 1, push: Push { point: 4, direction: :seaward } },
]

expect coast_after(flat, []) == flat
expect coast_after(flat, moves[..3]) == [4, 4, 4, 5, 2, 4, 4, 4, 4, 4, 4, 4, 4]

test "each move is credited to its player, on the coast as it was then" {
  expect Ruler.all.map(ruler => gain_by(flat, moves, 0, ruler)) == [6, 4, 0, 4]
  expect Ruler.all.map(ruler => gain_by(flat, moves, 1, ruler)) == [1, -1, 3, -1]
}
