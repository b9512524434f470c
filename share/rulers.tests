const ragged: Coast = [1, 4, 2, 7, 7, 3, 5, 6, 2, 2, 4, 1, 3]

test "each ruler measures the same coast its own way" {
  expect Ruler.one.wiggle(ragged) == 3 + 2 + 5 + 0 + 4 + 2 + 1 + 4 + 0 + 2 + 3 + 2
  expect Ruler.two.wiggle(ragged) == 1 + 5 + 2 + 3 + 2 + 1
  expect Ruler.three.wiggle(ragged) == 6 + 2 + 3 + 1
  expect Ruler.four.wiggle(ragged) == 6 + 5 + 1
  expect Ruler.all.map(ruler => as_fraction(ruler.average_twelfths(ragged)))
    == ["2 1/3", "2 1/3", "3", "4"]
}

fn gains(push: Push) -> List<Int> { Ruler.all.map(ruler => ruler.gain(ragged, push)) }

test "a push can raise or lower a wiggle, or be missed by its ruler" {
  expect gains(Push { point: 8, direction: :seaward }) == [0, -2, 0, -2]
  expect gains(Push { point: 9, direction: :inland }) == [2, 0, 2, 0]
  expect gains(Push { point: 12, direction: :inland }) == [-1, 1, -1, -1]
}

test "an average is written exactly, in its lowest terms" {
  expect [0, 1, 2, 3, 4, 6, 8, 9, 10, 12, 29].map(as_fraction)
    == ["0", "1/12", "1/6", "1/4", "1/3", "1/2", "2/3", "3/4", "5/6", "1", "2 5/12"]
}

// Each ruler's place, with "=" if it's joint.
fn places(shape: Coast) -> List<Text> {
  Ruler.all
    .map(ruler => ruler.place(shape))
    .map(place => if place.is_joint { "={place.number}" } else { "{place.number}" })
}

test "rulers are placed by average and not by wiggle, and a tie uses up the places below it" {
  expect places(ragged) == ["=3", "=3", "2", "1"]
  expect places([4, 4, 4, 4, 4, 4, 4, 4, 4, 4, 4, 4, 4]) == ["=1", "=1", "=1", "=1"]
  expect places([4, 5, 4, 4, 4, 4, 4, 4, 4, 4, 4, 4, 4]) == ["1", "=2", "=2", "=2"]
  expect places([2, 6, 5, 5, 4, 2, 6, 3, 5, 4, 2, 4, 2]) == ["=1", "4", "=1", "=1"]
  expect places([2, 6, 5, 4, 4, 2, 6, 3, 6, 4, 2, 4, 3]) == ["2", "3", "4", "1"]
}
