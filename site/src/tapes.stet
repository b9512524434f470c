// The four rulers, lined up under the chart's points, with what each one measures.
import ../../share/coast { Coast }
import ../../share/rulers { Ruler }
import ./figures { Average }

// `holders` has a tag for some of the rulers, such as "Yours". Pressing one lays it on the chart.
pub view Tapes(shape: Coast, laid: Ruler?, holders: Map<Ruler, Text>, on.lay: Ruler) {
  <div class="tapes" role="group" aria-label="The rulers">
    for ruler in Ruler.all {
      <button
        class="plain tape ruler-{ruler.stride}"
        aria-pressed={laid == ruler}
        on.click={on.lay(ruler)}
      >
        <span class="caption">
          <strong>{ruler.title()}</strong>
          <span class="muted wide-only">{ruler.checks}</span>
          if holders.get(ruler) is some(holder) { <span class="holder name">{holder}</span> }
          <span class="sum">
            <span class="muted">"wiggle {ruler.wiggle(shape)} ÷ {ruler.gaps} = "</span>
            <Average twelfths={ruler.average_twelfths(shape)}/>
          </span>
        </span>
        <span class="gaps" aria-hidden="true">
          for gap in 0..ruler.gaps { <span>{ruler.difference(shape, gap)}</span> }
        </span>
      </button>
    }
  </div>
}
