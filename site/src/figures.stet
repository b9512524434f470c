// The figures that several views show: an average, and what pushes did to each wiggle.
import ../../share/rulers { Ruler }

pub view Average(twelfths: Int) {
  <strong class="average"><Fraction twelfths={twelfths}/></strong>
}

// An average as an exact fraction, which is never rounded.
pub view Fraction(twelfths: Int) {
  live number = rulers.mixed_number(twelfths)

  if @number.whole != 0 or @number.numerator == 0 { "{@number.whole}" }
  if @number.numerator != 0 {
    " "
    <sup>{@number.numerator}</sup>
    "/"
    <sub>{@number.denominator}</sub>
  }
}

// What a push, or several, did to each ruler's wiggle. `gains` is in the order of `Ruler.all`.
pub view Gains(gains: [Int]) {
  <span class="gains">
    for place, ruler in Ruler.all key ruler {
      gain = gains[place]
      <span class="gain ruler-{ruler.stride}" class.unmoved={gain == 0}>
        <small>
          <span class="sr-only">"Ruler "</span><span aria-hidden="true">"R"</span>{ruler.stride}
        </small>
        " "
        <b>{signed(gain)}</b>
      </span>
    }
  </span>
}

fn signed(number: Int) -> Text {
  if number > 0 { "+{number}" } else if number < 0 { "−{-number}" } else { "0" }
}
