// The coast with its thirteen points marked, and a ruler laid along it.
import ../../share/coast { Coast, Point, Push, farthest, nearest, point_count }
import ../../share/rulers { Ruler }
import ./scenery { Scenery, height, width, x_of, y_of }

// `children` are drawn over the chart.
pub view Chart(shape: Coast, ruler: Ruler?, last_push: Push?, children: view()) {
  <div class="chart ruler-{ruler?.stride else 0}">
    <Scenery shape={shape}/>
    <svg
      viewBox="0 0 {width} {height}"
      preserveAspectRatio="none"
      role="img"
      aria-label={in_words(shape)}
    >
      for distance in nearest..=farthest {
        <line x1="0" x2={width} y1={y_of(distance)} y2={y_of(distance)}/>
      }
      if ruler is some(laid) {
        <path class="halo" d={measured_line(shape, laid)}/>
        <path class="measured" d={measured_line(shape, laid)}/>
      }
    </svg>
    for point in 0..point_count {
      <span class="letter" style.left="{left_of(point)}%" aria-hidden="true">
        {coast.letter(point)}
      </span>
      <span
        class="marker"
        class.checked={ruler?.sees(point) == true}
        class.latest={last_push?.point == point}
        style.left="{left_of(point)}%"
        style.top="{top_of(shape[point])}%"
        aria-hidden="true"
      >
        {shape[point]}
      </span>
    }
    children()
  </div>
}

// A column over each point, for choosing it. They're radio buttons, so the arrow keys work too.
pub view PointPicker(shape: Coast, last_push: Push?, edit chosen: Point?) {
  <div class="picker" role="radiogroup" aria-label="The point to push">
    for point in 0..point_count {
      <input
        type="radio"
        name="point"
        aria-label="Point {coast.letter(point)}"
        checked={@chosen == point}
        on.change={@chosen = point}
      />
    }
  </div>
  if @chosen is some(point) {
    for direction in coast.Direction.all {
      if coast.push_refusal(shape, last_push, Push { point, direction }) is none {
        <span
          class="landing"
          style.left="{left_of(point)}%"
          style.top="{top_of(shape[point] + direction.step)}%"
        ></span>
      }
    }
  }
}

fn left_of(point: Point) -> F64 { F64(100 * x_of(point)) / F64(width) }
fn top_of(distance: Int) -> F64 { F64(100 * y_of(distance)) / F64(height) }

fn measured_line(shape: Coast, ruler: Ruler) -> Text {
  var path = "M"
  for point in 0..point_count by ruler.stride { path.add(" {x_of(point)} {y_of(shape[point])}") }
  path
}

fn in_words(shape: Coast) -> Text {
  points = List.filled_by(point_count, point => "{coast.letter(point)} {shape[point]}")
  "Steps out to sea: {points.join(", ")}"
}
