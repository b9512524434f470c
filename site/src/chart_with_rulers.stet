// The first column of a `play` layout: the chart, and the four rulers under it.
import ../../share/coast { Coast, Push }
import ../../share/rulers { Ruler }
import ./chart { Chart }
import ./tapes { Tapes }

// `children` are drawn over the chart, and `holders` has a tag for some of the rulers.
pub view ChartWithRulers(
  shape: Coast,
  last_push: Push?,
  laid: Ruler?,
  holders: Map<Ruler, Text>,
  on.lay: Ruler,
  children: view(),
) {
  <div class="column">
    <Chart shape={shape} ruler={laid} last_push={last_push}>children()</Chart>
    <div class="later">
      <Tapes shape={shape} laid={laid} holders={holders} on.lay={on.lay(value)}/>
    </div>
  </div>
}
