const edges: Coast = [1, 7, 4, 4, 4, 4, 4, 4, 4, 4, 4, 4, 4]

fn out(point: Point) -> Push { Push { point, direction: :seaward } }
fn back(point: Point) -> Push { Push { point, direction: :inland } }

expect letter(0) == "A" and letter(12) == "N"

test "a push moves one point by one step" {
  expect pushed(edges, out(0)) == some([2, 7, 4, 4, 4, 4, 4, 4, 4, 4, 4, 4, 4])
  expect pushed(edges, back(12)) == some([1, 7, 4, 4, 4, 4, 4, 4, 4, 4, 4, 4, 3])
}

test "a point stays on the chart" {
  expect push_refusal(edges, none, back(0)) == "That point is as far in as it can go."
  expect push_refusal(edges, none, out(1)) == "That point is as far out as it can go."
}

test "the previous move can be repeated, but not undone" {
  expect push_refusal(edges, out(5), back(5)) == "That would undo the previous move."
  expect push_refusal(edges, back(5), out(5)) == "That would undo the previous move."
  expect push_refusal(edges, out(5), each(out(5), back(6))) is none
}
