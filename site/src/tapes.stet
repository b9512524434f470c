// The four rulers, lined up under the chart's points, with what each one measures.
import ../../share/coast { Coast }
import ../../share/rulers { Ruler }

// `holders` has a tag for some of the rulers, such as "Yours". Pressing one lays it on the chart.
pub view Tapes(shape: Coast, laid: Ruler?, holders: Map<Ruler, Text>, on.lay: Ruler) {
  <div class="tapes" role="group" aria-label="The rulers">
    for ruler in Ruler.all {
      <button
        class="plain tape ruler-{ruler.stride}"
        aria-pressed={laid == ruler}
        on.click={on.lay(ruler)}
      >
        <span class="caption">
          <strong>{ruler.title()}</strong>
          <span class="muted wide-only">{ruler.checks}</span>
          if holders.get(ruler) is some(holder) { <span class="holder name">{holder}</span> }
          <span class="sum">
            <span class="muted">"wiggle {ruler.wiggle(shape)} ÷ {ruler.gaps} = "</span>
            <Average twelfths={ruler.average_twelfths(shape)}/>
          </span>
        </span>
        <span class="gaps" aria-hidden="true">
          for gap in 0..ruler.gaps { <span>{ruler.difference(shape, gap)}</span> }
        </span>
      </button>
    }
  </div>
}

pub view Average(twelfths: Int) {
  <strong class="average"><Fraction twelfths={twelfths}/></strong>
}

// An average as an exact fraction, which is never rounded.
pub view Fraction(twelfths: Int) {
  for part in rulers.as_fraction(twelfths).words().list().map(word => Text(word)) {
    (above, below) = part.cut('/')
    if below is some(denominator) {
      " "
      <sup>{above}</sup>
      "/"
      <sub>{denominator}</sub>
    } else {
      {part}
    }
  }
}

// What a push, or several, did to each ruler's wiggle. `gains` is in the order of `Ruler.all`.
pub view Gains(gains: [Int]) {
  <span class="gains">
    for place, ruler in Ruler.all key ruler {
      gain = gains[place]
      <span class="gain ruler-{ruler.stride}" class.unmoved={gain == 0}>
        <small>
          <span class="sr-only">"Ruler "</span><span aria-hidden="true">"R"</span>{ruler.stride}
        </small>
        " "
        <b>{signed(gain)}</b>
      </span>
    }
  </span>
}

fn signed(number: Int) -> Text {
  if number > 0 { "+{number}" } else if number < 0 { "−{-number}" } else { "0" }
}
