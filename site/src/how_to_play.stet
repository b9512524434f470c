// The rules, and a coast to try them on.
import ../../share/coast { Coast, Point, Push }
import ../../share/limits { rounds }
import ../../share/paces { Pace }
import ../../share/points
import ../../share/rulers { Ruler }
import ../../share/shores { Shore }
import ./chart { PointPicker }
import ./chart_with_rulers { ChartWithRulers }
import ./layout { Shell }
import ./push_buttons { PushButtons }

view HowToPlayScreen() at "/how-to-play" in Shell {
  <title>"How to play"</title>
  <main class="flow">
    <h1>"How to play"</h1>
    <HowToPlay/>
  </main>
}

pub view HowToPlay() {
  <RuleSteps/>
  <ClockRules/>
  <section>
    <h2>"Try it"</h2>
    <Practice/>
  </section>
}

pub view RuleSteps() {
  <ol class="steps">
    <li>
      <h2>"Get a secret ruler"</h2>
      <p>
        "Everyone's is different. It checks every point of the coast, or every 2nd, 3rd or 4th, and can't see the rest."
      </p>
    </li>
    <li>
      <h2>"Push the coast"</h2>
      <p>
        "On your turn, push one point a step in or out. You may not undo the previous move. There are {rounds} rounds."
      </p>
    </li>
    <li>
      <h2>"Make it wiggle"</h2>
      <p>
        "Your wiggle is the sum of the differences between the points that you check. Divide it by your ruler's gaps for your average."
      </p>
    </li>
    <li>
      <h2>"Guess and score"</h2>
      <p>
        "Score {points.for_beating_a_rival} for each rival whose average you beat, {points.for_matching_a_rival} for a tie, "
        "and {points.for_a_right_guess} for each rival's ruler that you guess. So don't be too obvious."
      </p>
    </li>
  </ol>
}

view ClockRules() {
  <section>
    <h2>"If someone is slow, or walks away"</h2>
    <div class="topics">
      <div>
        <h3>"Pace"</h3>
        <p>
          "The host picks {Pace.no_clock.title}, {Pace.live.title} or {Pace.relaxed.title}. It never changes, and Play again keeps it. "
          "With a clock, you have that long for each turn, and then for your guesses. It runs even when your page is closed, or the server is down."
        </p>
      </div>
      <div>
        <h3>"The stand-in"</h3>
        <p>
          "If your time runs out, a stand-in makes that one push, as a computer player with your ruler would. "
          "It knows nobody else's secrets, and its pushes are marked in the list of moves."
        </p>
      </div>
      <div>
        <h3>"Forfeiting"</h3>
        <p>
          "You forfeit if you miss two of your turns in a row, miss the deadline for guesses, or press Resign, which you may do in any game until you've locked in. "
          "It's final. You can watch, but the stand-in pushes and guesses for you."
        </p>
      </div>
      <div>
        <h3>"What a forfeit costs"</h3>
        <p>
          "You get 0 points and can't win, and your record counts the game as finished and not won. "
          "Rivals still score against your ruler. If every seat forfeits, nobody wins."
        </p>
      </div>
      <div>
        <h3>"Calling off"</h3>
        <p>
          "Once a game with a clock and two or more people has started, nobody can call it off. "
          "With no clock, nobody forfeits for being slow, but a player who is kept waiting may call the game off after a day in which nothing happens. "
          "Against only computer players, you may at any time. After a forfeit, you never may."
        </p>
      </div>
    </div>
  </section>
}

// Nothing here is sent to the server.
view Practice() {
  var shape: Coast = Shore.smugglers_cove.coast()
  var last_push: Push? = none
  var point: Point? = 6
  var laid = Ruler.three

  fn make(push: Push) {
    @shape = coast.pushed(@shape, push) else return
    @last_push = push
  }

  <div class="play">
    <ChartWithRulers
      shape={@shape}
      last_push={@last_push}
      laid={@laid}
      holders={Map()}
      on.lay={@laid = value}
    >
      <PointPicker shape={@shape} last_push={@last_push} chosen={edit @point}/>
    </ChartWithRulers>
    <div class="card stack">
      <p>
        "Pick a point and push it. Then press each ruler under the chart, to see the coast as its holder would."
      </p>
      if @point is some(chosen) {
        <PushButtons
          shape={@shape}
          last_push={@last_push}
          point={chosen}
          may_push={true}
          on.push={make(value)}
        />
      }
    </div>
  </div>
}
