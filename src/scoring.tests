// The averages are 2 1/3, 2 1/3, 3 and 4. The wiggles, 28, 14, 12 and 12, go the other way.
const ragged: Coast = [1, 4, 2, 7, 7, 3, 5, 6, 2, 2, 4, 1, 3]

test "players score for their average and not their total, and for each right guess" {
  results = standings(
    ragged,
    [
      Hand { ruler: :one, guesses: [none, :two, :three, :four] },
      Hand { ruler: :two, guesses: [:three, none, :four, :one] },
      Hand { ruler: :three, guesses: [:one, :one, none, :one] },
      Hand { ruler: :four, guesses: [:two, :one, :three, none] },
    ],
    [],
  )

  expect results.map(it => it.score.wiggle_points) == [1, 1, 4, 6]
  expect results.map(it => it.score.guess_points) == [9, 0, 3, 3]
  expect results.map(it => it.score.total) == [10, 1, 7, 9]
  expect results.map(it => it.is_winner) == [true, false, false, false]
}

test "averages that would round to the same number aren't equal" {
  // Ruler 3 finds 1/4, and ruler 4 finds 1/3. To one decimal place, both are 0.3.
  results = standings(
    [4, 4, 4, 4, 4, 4, 4, 4, 4, 4, 4, 4, 5],
    [Hand { ruler: :three, guesses: [none, :one] }, Hand { ruler: :four, guesses: [:one, none] }],
    [],
  )

  expect results.map(it => it.score.total) == [0, 2]
}

test "a tie is a shared win, and a ruler that nobody holds doesn't count" {
  results = standings(
    ragged,
    [Hand { ruler: :two, guesses: [none, :one] }, Hand { ruler: :one, guesses: [:two, none] }],
    [],
  )

  expect results.map(it => (it.score.total, it.is_winner)) == [(4, true), (4, true)]
}

test "a higher average always earns more, and each pair of players shares out two points" (
  shape: Coast,
) {
  hands = Ruler.all.map(ruler => Hand { ruler, guesses: [] })[..each(2, 3, 4)]
  results = standings(shape, hands, [])
  expect results.sum(it => it.score.wiggle_points) == hands.size * (hands.size - 1)
  for first in results {
    for second in results {
      averages =
        [first.hand.ruler, second.hand.ruler].map(it => F64(it.wiggle(shape)) / F64(it.gaps))
      expect (first.score.wiggle_points > second.score.wiggle_points) == (averages[0] > averages[1])
    }
  }
}

test "someone who forfeited scores nothing, and their rivals score against them as usual" {
  hands = [
    Hand { ruler: :one, guesses: [none, :two, :three, :four] },
    Hand { ruler: :two, guesses: [:one, none, :four, :one] },
    Hand { ruler: :three, guesses: [:two, :one, none, :one] },
    Hand { ruler: :four, guesses: [:two, :one, :two, none] },
  ]
  results = standings(ragged, hands, [3, 0])
  expect results.map(it => it.score.wiggle_points) == [0, 1, 4, 0]
  expect results.map(it => it.score.right_guesses) == [0, 1, 0, 0]
  expect results.map(it => it.score.total) == [0, 4, 4, 0]
  expect results.map(it => it.is_winner) == [false, true, true, false]
  expect standings(ragged, hands, [0, 1, 2, 3]).all(it => not it.is_winner and it.score.total == 0)
}
