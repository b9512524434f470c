// Pushing and guessing.
import calls { ExportCall, Seen }
import server/scenarios { TestClient, becomes_true }
import ../../share/coast { Point, Push }
import ../../share/rulers { Ruler }
import ../turns
import ./boards { board_of }

pub fn out(point: Point) -> Push { Push { point, direction: :seaward } }
pub fn back(point: Point) -> Push { Push { point, direction: :inland } }

// These leave Lantern Head at 2 6 5 4 4 2 6 3 6 4 2 4 3, where every ruler has a different average.
// From ruler 1 to ruler 4, they're 2 1/12, 1 5/6, 1 3/4 and 2 1/3.
pub const lantern_head_pushes: List<Push> = [out(4), back(3), out(8), out(12)]

// Returns the call, without sending it.
pub fn pushing(code: Str, moves_seen: Int, push: Push) -> ExportCall<()> {
  Server.turns.push(code, Seen.of(moves_seen), push)
}

// Has whichever of these people is next make the push.
pub fn take_turn(people: [TestClient], code: Str, push: Push) {
  mover = people.first_where(person => board_of(person, code).actions.has(:push)) else never
  mover.send(pushing(code, board_of(mover, code).moves.size, push))
}

pub fn take_turns(people: [TestClient], code: Str, pushes: [Push]) {
  for push in pushes { take_turn(people, code, push) }
}

// Waits for the player's turn, and makes a push that's allowed.
pub fn push_when_due(player: TestClient, code: Str) {
  expect becomes_true(10s, () => board_of(player, code).actions.has(:push))
  shown = board_of(player, code)
  push = [out(1), back(1), out(7), back(7)].first_where(
    it => coast.push_refusal(shown.coast, shown.moves.last()?.push, it) is none
  )
  take_turn([player], code, push else never)
}

// Plays what's left of the eight rounds, by pushing B and F out and then in. Only ruler 1 sees
// them.
pub fn play_out(people: [TestClient], code: Str) {
  for number in board_of(people[0], code).moves.size..8 * people.size {
    take_turn(people, code, [out(1), out(5), back(1), back(5)][number % 4])
  }
}

// Returns a call that guesses the same ruler for every rival, without sending it. That's the first,
// second or third ruler that isn't the player's.
pub fn locking_in(player: TestClient, code: Str, choice: Int = 0) -> ExportCall<()> {
  shown = board_of(player, code)
  ruler = Ruler.all.filter(it => it != shown.my_hand?.ruler)[choice]
  guesses =
    List.filled_by(shown.seats.size, seat => if seat == shown.my_seat { none } else { some(ruler) })
  Server.turns.lock_guesses(code, guesses)
}

// Sends the player's guesses. `holders` are the players in the order of their rulers, and `strides`
// has the guess about each of them, with 0 for the player's own.
pub fn guess_holders(player: TestClient, code: Str, holders: [TestClient], strides: [Int]) {
  var guesses: List<Ruler?> = List.filled(holders.size, none)
  for place, rival in holders {
    seat = board_of(rival, code).my_seat else never
    guesses[seat] = Ruler.all.first_where(it => it.stride == strides[place])
  }

  player.send(Server.turns.lock_guesses(code, guesses))
}
