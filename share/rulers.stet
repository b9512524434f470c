// The four rulers, and what each makes of a coast.
import ./coast { Coast, Point, Push, point_count }

// A ruler checks the first point, and then every `stride`th one. They all end at the last point.
pub table Ruler | stride: Int | gaps: Int | checks: Str {
  one           | 1           | 12        | "every point"
  two           | 2           | 6         | "every 2nd point"
  three         | 3           | 4         | "every 3rd point"
  four          | 4           | 3         | "every 4th point"
}

pub fn Ruler.title(self) -> Text { "Ruler {@stride}" }

pub fn Ruler.sees(self, point: Point) -> Bool { point % @stride == 0 }

// The difference between two successive points that the ruler checks. The first gap is 0.
pub fn Ruler.difference(self, shape: Coast, gap: Int) -> Int {
  require 0 <= gap < @gaps

  (shape[(gap + 1) * @stride] - shape[gap * @stride]).abs()
}

pub fn Ruler.wiggle(self, shape: Coast) -> Int {
  claim result == wiggle_by_hand(self, shape)

  var total = 0
  for gap in 0..@gaps { total += @difference(shape, gap) }
  total
}

// The average wiggle for each gap, counted in twelfths of a step. Every ruler's gaps divide twelve,
// so this is exact.
pub fn Ruler.average_twelfths(self, shape: Coast) -> Int {
  claim result * @gaps == wiggle_by_hand(self, shape) * 12

  @wiggle(shape) * @stride
}

// Where a ruler's average stands among all four. It's joint if another's is exactly equal.
pub data Place { number: Int, is_joint: Bool } where 1 <= number <= 4

pub fn Ruler.place(self, shape: Coast) -> Place {
  claim result.number == 1 + Ruler.all.count(other => lead_by_hand(other, self, shape) > 0)
  claim result.is_joint
    == any other: Ruler { other != self and lead_by_hand(other, self, shape) == 0 }

  own = @average_twelfths(shape)
  others = Ruler.all.filter(other => other != self).map(other => other.average_twelfths(shape))
  Place { number: 1 + others.count(it => it > own), is_joint: others.has(own) }
}

// How much a push adds to the wiggle, which is less than 0 if it smooths the coast.
pub fn Ruler.gain(self, shape: Coast, push: Push) -> Int {
  after = coast.pushed(shape, push) else return 0
  @wiggle(after) - @wiggle(shape)
}

// Such as 2 5/12. A whole number's fraction is 0/1.
pub data MixedNumber { whole: Int, numerator: Int, denominator: Int }

// Gives a number of twelfths exactly, in its lowest terms.
pub fn mixed_number(twelfths: Int) -> MixedNumber {
  rest = twelfths % 12
  factor = [12, 6, 4, 3, 2].first_where(it => rest % it == 0) else 1
  MixedNumber { whole: twelfths / 12, numerator: rest / factor, denominator: 12 / factor }
}

// The spec's definition, with the points that each ruler checks written out.
spec fn wiggle_by_hand(ruler: Ruler, shape: Coast) -> Int {
  match ruler {
    :one => [0, 1, 2, 3, 4, 5, 6, 7, 8, 9, 10, 11].sum(at => apart(shape[at], shape[at + 1]))
    :two => [0, 2, 4, 6, 8, 10].sum(at => apart(shape[at], shape[at + 2]))
    :three => [0, 3, 6, 9].sum(at => apart(shape[at], shape[at + 3]))
    :four => [0, 4, 8].sum(at => apart(shape[at], shape[at + 4]))
  }
}

// Multiplying out the two averages' fractions compares them with nothing rounded.
spec fn lead_by_hand(first: Ruler, second: Ruler, shape: Coast) -> Int {
  wiggle_by_hand(first, shape) * second.gaps - wiggle_by_hand(second, shape) * first.gaps
}

spec fn apart(a: Int, b: Int) -> Int {
  if a > b { a - b } else { b - a }
}

claim every ruler: Ruler { ruler.stride * ruler.gaps == point_count - 1 }

// One person's bay is invisible to another.
pub proof fn skipped_points_are_invisible(ruler: Ruler, shape: Coast, push: Push) {
  claim if not ruler.sees(push.point) { ruler.gain(shape, push) == 0 }
}

// Nobody is told that they're ahead of a ruler that beats theirs, or behind one that doesn't.
pub proof fn places_follow_averages(first: Ruler, second: Ruler, shape: Coast) {
  claim (first.place(shape).number < second.place(shape).number)
    == (first.average_twelfths(shape) > second.average_twelfths(shape))
}
