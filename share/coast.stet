// The coast, and the pushes that shape it.

pub const point_count = 13
pub const nearest = 1
pub const farthest = 7

// Points are counted from the west, and the page gives each a letter.
pub type Point = Int where 0 <= it < point_count, "The coast has no such point."

// How many steps out to sea a point is.
pub type Distance = Int where nearest <= it <= farthest

pub type Coast = List<Distance> where it.size == point_count

pub table Direction | step: Int | word: Str {
  seaward           | 1         | "out"
  inland            | -1        | "in"
}

pub data Push { point: Point, direction: Direction }

// There's no I, which would read as a word or a number.
pub fn letter(point: Point) -> Text { "{Char("ABCDEFGHJKLMN"[point])}" }

pub fn Push.undoes(self, earlier: Push) -> Bool {
  @point == earlier.point and @direction != earlier.direction
}

// Returns none if the push would take its point off the chart.
pub fn pushed(coast: Coast, push: Push) -> Coast? {
  spec from = coast[push.point]
  spec to = if push.direction is :seaward { from + 1 } else { from - 1 }
  claim (result is none) == (to < 1 or to > 7)
  claim if result is some(after) {
    after[push.point] == to
      and every point in 0..point_count { point == push.point or after[point] == coast[point] }
  }

  var distances: List<Distance> = copy coast
  distances[push.point] = try Distance.of(coast[push.point] + push.direction.step)
  Coast.of(distances)
}

// Returns why this push can't follow `previous`, or none if it can.
pub fn push_refusal(coast: Coast, previous: Push?, push: Push) -> Str? {
  if previous is some(last) and push.undoes(last) { return "That would undo the previous move." }
  if pushed(coast, push) is not none { return none }
  match push.direction {
    :seaward => "That point is as far out as it can go."
    :inland => "That point is as far in as it can go."
  }
}

// A push is refused if it would put the coast back as it was before the previous one, and any
// other that stays on the chart is allowed.
pub proof fn only_undoing_is_refused(before: Coast, previous: Push, push: Push) {
  claim if pushed(before, previous) is some(now) and pushed(now, push) is some(after) {
    (push_refusal(now, previous, push) is none) == (after != before)
  }
}

// Nobody is ever left without a move.
pub proof fn some_push_is_allowed(coast: Coast, previous: Push?) {
  spec point = if previous?.point == 0 { 1 } else { 0 }
  claim push_refusal(coast, previous, Push { point, direction: :seaward }) is none
    or push_refusal(coast, previous, Push { point, direction: :inland }) is none
}
