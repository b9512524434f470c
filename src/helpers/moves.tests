// Pushing and guessing.
import calls { ExportCall, Seen }
import server/scenarios { TestClient, becomes_true }
import ../../share/coast { Point, Push }
import ../../share/rulers { Ruler }
import ../turns
import ./boards { board_of }

pub fn out(point: Point) -> Push { Push { point, direction: :seaward } }
pub fn back(point: Point) -> Push { Push { point, direction: :inland } }

pub fn pushing(code: Str, moves_seen: Int, push: Push) -> ExportCall<()> {
  Server.turns.push(code, Seen.of(moves_seen), push)
}

// Has whichever of these people is next make the push.
pub fn take_turn(people: [TestClient], code: Str, push: Push) {
  mover = people.first_where(person => board_of(person, code).actions.has(:push)) else never
  mover.send(pushing(code, board_of(mover, code).moves.size, push))
}

// Waits for the player's turn, and makes a push that's allowed.
pub fn push_when_due(player: TestClient, code: Str) {
  expect becomes_true(10s, () => board_of(player, code).actions.has(:push))
  shown = board_of(player, code)
  push = [out(1), back(1), out(7), back(7)].first_where(
    it => coast.push_refusal(shown.coast, shown.moves.last()?.push, it) is none
  )
  take_turn([player], code, push else never)
}

// Plays what's left of the eight rounds, by pushing B and F out and then in. Only ruler 1 sees
// them.
pub fn play_out(people: [TestClient], code: Str) {
  for number in board_of(people[0], code).moves.size..8 * people.size {
    take_turn(people, code, [out(1), out(5), back(1), back(5)][number % 4])
  }
}

// Guesses that every rival holds the same ruler: the first, second or third that isn't the
// player's.
pub fn guessing(player: TestClient, code: Str, choice: Int = 0) -> ExportCall<()> {
  shown = board_of(player, code)
  ruler = Ruler.all.filter(it => it != shown.my_hand?.ruler)[choice]
  guesses =
    List.filled_by(shown.seats.size, seat => if seat == shown.my_seat { none } else { some(ruler) })
  Server.turns.lock_guesses(code, guesses)
}

// `strides` has the guess about the holder of each ruler, in order.
pub fn guess(player: TestClient, code: Str, by_ruler: [TestClient], strides: [Int]) {
  var guesses: List<Ruler?> = List.filled(by_ruler.size, none)
  for place, rival in by_ruler {
    seat = board_of(rival, code).my_seat else never
    guesses[seat] = Ruler.all.first_where(it => it.stride == strides[place])
  }

  player.send(Server.turns.lock_guesses(code, guesses))
}
