// A picture of a coast, with the land at the bottom. It stretches to fill whatever it's put in.
import ../../share/coast { Coast, Point, point_count }

pub const width = 1_300
pub const height = 820

// Each point has a column 100 units wide, and a step is 100 units high.
pub fn x_of(point: Point) -> Int { 50 + 100 * point }
pub fn y_of(distance: Int) -> Int { 780 - 100 * distance }

pub view Scenery(shape: Coast) {
  live land = outline(shape)

  <svg viewBox="0 0 {width} {height}" preserveAspectRatio="none" aria-hidden="true">
    <defs>
      <pattern id="waves" width="260" height="200" patternUnits="userSpaceOnUse">
        <path
          class="wave"
          d="M 20 30 q 12 18 24 0 q 12 18 24 0 M 150 130 q 12 18 24 0 q 12 18 24 0"
        />
      </pattern>
      <pattern id="woods" width="300" height="200" patternUnits="userSpaceOnUse">
        <path
          class="tree"
          d="M 80 50 l 11 -32 l 11 32 Z M 104 62 l 9 -26 l 9 26 Z M 200 110 l 10 -30 l 10 30 Z"
        />
      </pattern>
    </defs>
    <rect width={width} height={height} fill="url(#waves)"/>
    <path class="shallows far" d={@land}/>
    <path class="shallows near" d={@land}/>
    <path class="surf" d={@land}/>
    <path class="grass" d={@land}/>
    <path d={@land} fill="url(#woods)"/>
    <path class="sand" d={@land}/>
  </svg>
}

// A smooth line through every point, closed well outside the picture so that only the shore shows.
fn outline(shape: Coast) -> Text {
  var path = "M -300 1200 V {y_of(shape[0])} H {x_of(0)}"
  for point in 1..point_count {
    (from_x, from_y) = (x_of(point - 1), y_of(shape[point - 1]))
    (to_x, to_y) = (x_of(point), y_of(shape[point]))
    path.add(" C {from_x + 40} {from_y - lean(shape, point - 1)}")
    path.add(" {to_x - 40} {to_y + lean(shape, point)} {to_x} {to_y}")
  }

  "{path} H {width + 300} V 1200 Z"
}

// How steeply the line passes through a point. It's level at the tip of a bay or a headland, so the
// picture never shows a wiggle that the points don't have.
fn lean(shape: Coast, point: Point) -> Int {
  if point == 0 or point == point_count - 1 { return 0 }
  (rise, next_rise) = (shape[point] - shape[point - 1], shape[point + 1] - shape[point])
  if rise * next_rise <= 0 { 0 } else { 80 * rise * next_rise / (rise + next_rise) }
}
