// The two ways to push the chosen point, each with what it would do.
import icons { Icon }
import ../../share/coast { Coast, Direction, Point, Push }
import ../../share/rulers { Ruler }
import ./figures { Gains }

pub view PushButtons(shape: Coast, last_push: Push?, point: Point, may_push: Bool, on.push: Push) {
  <div class="pushes">
    for direction in Direction.all {
      push = Push { point, direction }
      refusal = coast.push_refusal(shape, last_push, push)
      <div class="push {direction.name}">
        <button disabled={not may_push or refusal is not none} on.click={await on.push(push)}>
          <Icon name={if direction is :seaward { icons.arrow_up } else { icons.arrow_down }}/>
          "Push {coast.letter(point)} {direction.word}"
        </button>
        if refusal is some(reason) {
          <p class="muted">{reason}</p>
        } else {
          <Gains gains={Ruler.all.map(ruler => ruler.gain(shape, push))}/>
        }
      </div>
    }
    <small class="muted">"R1 to R4 show how each ruler's wiggle would change."</small>
  </div>
}
