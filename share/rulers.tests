const ragged: Coast = [1, 4, 2, 7, 7, 3, 5, 6, 2, 2, 4, 1, 3]

fn parts(twelfths: Int) -> (Int, Int, Int) {
  number = mixed_number(twelfths)
  (number.whole, number.numerator, number.denominator)
}

test "each ruler measures the same coast its own way" {
  expect Ruler.one.wiggle(ragged) == 3 + 2 + 5 + 0 + 4 + 2 + 1 + 4 + 0 + 2 + 3 + 2
  expect Ruler.two.wiggle(ragged) == 1 + 5 + 2 + 3 + 2 + 1
  expect Ruler.three.wiggle(ragged) == 6 + 2 + 3 + 1
  expect Ruler.four.wiggle(ragged) == 6 + 5 + 1
  expect Ruler.all.map(ruler => parts(ruler.average_twelfths(ragged)))
    == [(2, 1, 3), (2, 1, 3), (3, 0, 1), (4, 0, 1)]
}

fn gains(push: Push) -> List<Int> { Ruler.all.map(ruler => ruler.gain(ragged, push)) }

test "a push can raise or lower a wiggle, or be missed by its ruler" {
  expect gains(Push { point: 8, direction: :seaward }) == [0, -2, 0, -2]
  expect gains(Push { point: 9, direction: :inland }) == [2, 0, 2, 0]
  expect gains(Push { point: 12, direction: :inland }) == [-1, 1, -1, -1]
}

test "an average is written exactly, in its lowest terms" {
  expect [0, 1, 2, 3, 4].map(parts) == [(0, 0, 1), (0, 1, 12), (0, 1, 6), (0, 1, 4), (0, 1, 3)]
  expect [6, 8, 9, 10].map(parts) == [(0, 1, 2), (0, 2, 3), (0, 3, 4), (0, 5, 6)]
  expect [12, 29].map(parts) == [(1, 0, 1), (2, 5, 12)]
}

// Each ruler's place, with "=" if it's joint.
fn places(shape: Coast) -> List<Text> {
  Ruler.all
    .map(ruler => ruler.place(shape))
    .map(place => if place.is_joint { "={place.number}" } else { "{place.number}" })
}

test "rulers are placed by average and not by wiggle, and a tie uses up the places below it" {
  expect places(ragged) == ["=3", "=3", "2", "1"]
  expect places([4, 4, 4, 4, 4, 4, 4, 4, 4, 4, 4, 4, 4]) == ["=1", "=1", "=1", "=1"]
  expect places([4, 5, 4, 4, 4, 4, 4, 4, 4, 4, 4, 4, 4]) == ["1", "=2", "=2", "=2"]
  expect places([2, 6, 5, 5, 4, 2, 6, 3, 5, 4, 2, 4, 2]) == ["=1", "4", "=1", "=1"]
  expect places([2, 6, 5, 4, 4, 2, 6, 3, 6, 4, 2, 4, 3]) == ["2", "3", "4", "1"]
}
