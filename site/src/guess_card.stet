// Guessing the rivals' rulers, once the eight rounds are over.
import icons { Icon }
import json { Json }
import storage
import ../../share/points
import ../../share/rulers { Ruler }
import ../../src/board { Board }
import ../../src/turns
import ./wording

// A player's guesses so far, by seat. They stay on the device until a sign-out.
data Chosen { ruler_names: Map<Int, Text> = Map() }

Chosen is Json

// `own_ruler` is none while it's covered. This view stays meanwhile, since on a device that can
// store nothing, only it has what was chosen.
pub view GuessForm(shown: Board, own_ruler: Ruler?) {
  live chosen = storage.slot("guesses {shown.code}", Chosen {})
  live guesses = List.filled_by(
    shown.seats.size,
    seat => Ruler.from_name(try @chosen.value.ruler_names.get(seat)),
  )

  if own_ruler is none {
    <div class="card guessing"><p>"Press Show to make your guesses."</p></div>
    return
  }

  <form class="card guessing" on.submit={await Server.turns.lock_guesses(shown.code, @guesses)}>
    <p>
      "Each right guess is worth {points.for_a_right_guess} points. Once they're locked, you can't change them."
    </p>
    for seat, rival in shown.seats if seat != shown.my_seat key seat {
      <div class="rival" role="radiogroup" aria-label="{rival.name}'s ruler">
        <span class="name">"{rival.name} holds ruler"</span>
        for ruler in Ruler.all {
          <label class="ruler-{ruler.stride}">
            <input
              type="radio"
              name="guess-{seat}"
              aria-label="{rival.name} holds ruler {ruler.stride}"
              disabled={ruler == own_ruler}
              checked={@guesses[seat] == ruler}
              on.change={@chosen.change(it => it.ruler_names[seat] = ruler.name)}
            />
            <span>{ruler.stride}</span>
          </label>
        }
      </div>
    }
    <button class="primary" disabled={@guesses.count(guess => guess is none) > 1}>
      <Icon name={icons.lock}/>
      "Lock in guesses"
    </button>
  </form>
}

// `guesses` is empty while they're covered, and for an onlooker.
pub view WaitingForGuesses(shown: Board, guesses: [Ruler?]) {
  live waiting = shown.seats.filter(sitter => not sitter.has_locked).map(sitter => sitter.name)

  <div class="card guessing">
    <p role="status">
      "The rulers come out when everyone has locked in. Waiting for {wording.listed(@waiting)}."
    </p>
    for seat, guess in guesses key seat {
      ruler = guess else continue
      <p class="locked ruler-{ruler.stride}">
        "You guessed that {shown.seats[seat].name} holds "
        <strong>"ruler {ruler.stride}"</strong>
        "."
      </p>
    }
  </div>
}
