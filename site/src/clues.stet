// What there is to go on when guessing: who has helped which ruler, and every move so far.
import avatar { Avatar }
import icons { Icon }
import ../../share/history
import ../../share/limits { Seat }
import ../../share/rulers { Ruler }
import ../../src/board { Board }
import ./figures { Gains }
import ./wording

pub view PlayerClues(shown: Board) {
  <div class="card clues">
    <h2>"Who has helped which ruler?"</h2>
    <p class="muted">"What each player's pushes have added to each wiggle."</p>
    <ul class="players">
      for seat, sitter in shown.seats key seat {
        <li>
          <Avatar name={sitter.name}/>
          <div class="who">
            <span class="name">{wording.subject(shown, seat)}</span>
            if sitter.has_forfeited {
              <small>"Forfeited"</small>
            } else if shown.turn == seat {
              <small class="doing">"To move"</small>
            } else if shown.stage is :guessing {
              <small class.doing={not sitter.has_locked}>
                if sitter.has_locked { "Locked in" } else { "Guessing" }
              </small>
            }
          </div>
          <Gains gains={gains_by(shown, seat)}/>
        </li>
      }
    </ul>
  </div>
}

fn gains_by(shown: Board, seat: Seat) -> List<Int> {
  Ruler.all.map(ruler => history.gain_by(shown.shore.coast(), shown.moves, seat, ruler))
}

// clues.css gives the list room for this many.
const moves_in_view = 5

// The newest move is first.
pub view MoveLog(shown: Board) {
  live scrolls = shown.moves.size > moves_in_view

  <details class="card clues" open>
    <summary>"Moves ({shown.moves.size})"</summary>
    if shown.moves.is_empty() { <p class="muted">"Each push will be listed here."</p> }
    <ol class="moves" class.scrolls={@scrolls} tabindex="0" aria-label="Moves">
      for number in reverse 0..shown.moves.size {
        <li>
          <span class="move">{wording.described(shown, shown.moves[number])}</span>
          <Gains gains={gains_of_move(shown, number)}/>
        </li>
      }
    </ol>
    if @scrolls {
      <p class="more muted">
        <Icon name={icons.chevrons_up_down}/>"Scroll the list for all {shown.moves.size} moves."
      </p>
    }
  </details>
}

fn gains_of_move(shown: Board, number: Int) -> List<Int> {
  before = history.coast_after(shown.shore.coast(), shown.moves[..number])
  Ruler.all.map(ruler => ruler.gain(before, shown.moves[number].push))
}
