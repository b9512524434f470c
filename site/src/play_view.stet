// A game that has started: the chart, and beside it what the person can do.
import calls { Seen }
import icons { Icon }
import ../../share/coast { Point }
import ../../share/rulers { Ruler }
import ../../src/board { Board }
import ../../src/turns
import ./chart { PointPicker }
import ./chart_with_rulers { ChartWithRulers }
import ./clues { MoveLog, PlayerClues }
import ./cover
import ./guess_card { GuessForm, WaitingForGuesses }
import ./push_buttons { PushButtons }
import ./wording

pub view PlayView(shown: Board) {
  var point: Point? = none
  var chosen_ruler: Ruler? = none

  live own_hand = if cover.is_on { none } else { shown.my_hand }
  live own_ruler = @own_hand?.ruler
  live laid = if @chosen_ruler is none { @own_ruler } else { @chosen_ruler }
  live last_push = shown.moves.last()?.push
  live have_forfeited = shown.my_seat is some(seat) and shown.seats[seat].has_forfeited
  live is_shaping = shown.stage is :shaping and shown.my_seat is not none and not @have_forfeited

  // The ruler that they last laid on the chart is likely their own, whichever tab covers it.
  task lift_ruler {
    restart on cover.is_on

    @chosen_ruler = none
  }

  <div class="play">
    <ChartWithRulers
      shape={shown.coast}
      last_push={@last_push}
      laid={@laid}
      holders={marked_yours(@own_ruler)}
      on.lay={@chosen_ruler = value}
    >
      if @is_shaping {
        <PointPicker shape={shown.coast} last_push={@last_push} chosen={edit @point}/>
      }
    </ChartWithRulers>
    <div class="column">
      if @have_forfeited {
        <div class="card">
          <p role="status">"You've forfeited. A stand-in pushes and guesses for you."</p>
        </div>
      } else if @is_shaping {
        <TurnCard shown={shown} point={edit @point}/>
      } else if shown.actions.has(:guess) {
        <GuessForm shown={shown} own_ruler={@own_ruler}/>
      } else if shown.stage is :guessing {
        <WaitingForGuesses shown={shown} guesses={@own_hand?.guesses else []}/>
      }
      if shown.my_hand is not none {
        <SecretCard ruler={@own_ruler} on.toggle={cover.toggle()}/>
      }
      <div class="later column"><PlayerClues shown={shown}/><MoveLog shown={shown}/></div>
    </div>
  </div>
}

fn marked_yours(ruler: Ruler?) -> Map<Ruler, Text> {
  var holders = Map<Ruler, Text>()
  if ruler is some(own) { holders[own] = "Yours" }
  holders
}

view TurnCard(shown: Board, edit point: Point?) {
  live is_my_turn = shown.actions.has(:push)

  <div class="card turn" class.mine={@is_my_turn}>
    <p class="last-move" role="status">{wording.last_move(shown)}</p>
    if @point is some(chosen) {
      <PushButtons
        shape={shown.coast}
        last_push={shown.moves.last()?.push}
        point={chosen}
        may_push={@is_my_turn}
        on.push={
          // allow(unchecked-edit): the player is watching the moves being made.
          await Server.turns.push(shown.code, Seen.of(shown.moves.size), value)
          if @point == value.point { @point = none }
        }
      />
    } else if @is_my_turn {
      <p class="hint"><Icon name={icons.pointer}/>"Pick a point on the chart to push."</p>
    } else {
      <p class="hint muted">"While you wait, pick a point to see what pushing it would do."</p>
    }
  </div>
}

// `ruler` is none while it's covered.
view SecretCard(ruler: Ruler?, on.toggle) {
  <div class="card secret ruler-{ruler?.stride else 0}">
    <div>
      <small>"Your secret ruler"</small>
      if ruler is some(own) {
        <p><strong>{own.title()}</strong>" checks {own.checks}"</p>
      } else {
        <p>"Covered up"</p>
      }
    </div>
    <button class="ghost small" on.click={on.toggle()}>
      <Icon name={if ruler is none { icons.eye } else { icons.eye_off }}/>
      if ruler is none { "Show" } else { "Cover" }
    </button>
  </div>
}
