// The rules, and a coast to try them on.
import ../../share/coast { Coast, Point, Push }
import ../../share/limits { rounds }
import ../../share/points
import ../../share/rulers { Ruler }
import ../../share/shores { Shore }
import ./chart { Chart, PointPicker }
import ./layout { Shell }
import ./push_buttons { PushButtons }
import ./tapes { Tapes }

view HowToPlayScreen() at "/how-to-play" in Shell {
  <title>"How to play"</title>
  <main class="flow">
    <h1>"How to play"</h1>
    <RuleSteps/>
    <section>
      <h2>"Try it"</h2>
      <Practice/>
    </section>
  </main>
}

pub view RuleSteps() {
  <ol class="steps">
    <li>
      <h2>"Get a secret ruler"</h2>
      <p>
        "Everyone's is different. It checks every point of the coast, or every 2nd, 3rd or 4th, and can't see the rest."
      </p>
    </li>
    <li>
      <h2>"Push the coast"</h2>
      <p>
        "On your turn, push one point a step in or out. You may not undo the previous move. There are {rounds} rounds."
      </p>
    </li>
    <li>
      <h2>"Make it wiggle"</h2>
      <p>
        "Your wiggle is the sum of the differences between the points that you check. Divide it by your ruler's gaps for your average."
      </p>
    </li>
    <li>
      <h2>"Guess and score"</h2>
      <p>
        "Score {points.for_beating_a_rival} for each rival whose average you beat, {points.for_matching_a_rival} for a tie, "
        "and {points.for_a_right_guess} for each rival's ruler that you guess. So don't be too obvious."
      </p>
    </li>
  </ol>
}

// Nothing here is sent to the server.
pub view Practice() {
  var shape: Coast = Shore.smugglers_cove.coast()
  var last_push: Push? = none
  var point: Point? = 6
  var laid = Ruler.three

  fn make(push: Push) {
    @shape = coast.pushed(@shape, push) else return
    @last_push = push
  }

  <div class="play">
    <div class="column">
      <Chart shape={@shape} ruler={@laid} last_push={@last_push}>
        <PointPicker shape={@shape} last_push={@last_push} chosen={edit @point}/>
      </Chart>
      <div class="later">
        <Tapes shape={@shape} laid={@laid} holders={Map()} on.lay={@laid = value}/>
      </div>
    </div>
    <div class="card stack">
      <p>
        "Pick a point and push it. Then press each ruler under the chart, to see the coast as its holder would."
      </p>
      if @point is some(chosen) {
        <PushButtons
          shape={@shape}
          last_push={@last_push}
          point={chosen}
          may_push={true}
          on.push={make(value)}
        />
      }
    </div>
  </div>
}
