// A finished game: the scores, and the coast with a replay of how it was made.
import icons { Icon }
import ../../share/history
import ../../share/points
import ../../share/rulers { Ruler }
import ../../src/board { Board }
import ./chart_with_rulers { ChartWithRulers }
import ./clues { MoveLog, PlayerClues }
import ./score_table { ScoreTable }
import ./wording

pub view ResultsView(shown: Board) {
  var laid = shown.standings.first_where(it => it.is_winner)?.hand.ruler
  var moves_made: Int = shown.moves.size

  live moves = shown.moves[..@moves_made].list()
  live shape = history.coast_after(shown.shore.coast(), @moves)

  <div class="scores">
    <ScoreTable shown={shown}/>
    <small class="muted">
      "A player gets {points.for_beating_a_rival} points for each rival with a lower average, "
      "{points.for_matching_a_rival} for each with the same, and {points.for_a_right_guess} for each right guess."
      if shown.seats.any(it => it.has_forfeited) { " Someone who forfeited gets none." }
    </small>
  </div>
  <div class="play">
    <ChartWithRulers
      shape={@shape}
      last_push={@moves.last()?.push}
      laid={@laid}
      holders={holders(shown)}
      on.lay={@laid = value}
    ></ChartWithRulers>
    <div class="column">
      <Replay shown={shown} moves_made={edit @moves_made}/>
      <div class="later column"><PlayerClues shown={shown}/><MoveLog shown={shown}/></div>
    </div>
  </div>
}

fn holders(shown: Board) -> Map<Ruler, Text> {
  var names = Map<Ruler, Text>()
  for seat, standing in shown.standings {
    names[standing.hand.ruler] = if seat == shown.my_seat {
      "Yours"
    } else {
      shown.seats[seat].name
    }
  }

  names
}

view Replay(shown: Board, edit moves_made: Int) {
  action play() {
    restart if running

    if @moves_made == shown.moves.size { @moves_made = 0 }
    while @moves_made < shown.moves.size {
      await sleep(800ms)
      @moves_made = min(@moves_made + 1, shown.moves.size)
    }
  }

  <div class="card replay">
    <button on.click={if play.running { play.stop() } else { play() }}>
      <Icon name={if play.running { icons.pause } else { icons.play }}/>
      if play.running { "Pause" } else { "Replay" }
    </button>
    <input
      type="range"
      aria-label="Moves made"
      min="0"
      max={shown.moves.size}
      value={edit @moves_made}
    />
    <p>
      if shown.moves[..@moves_made].last() is some(move) {
        "Move {@moves_made} of {shown.moves.size}: {wording.described(shown, move)}."
      } else {
        "The shore before anyone moved."
      }
    </p>
  </div>
}
