import server/scenarios { TestClient, becomes_true, kill, start, wait }
import ../share/coast
import ./board { guessing }
import ./lobby { gathered, start_game }
import ./main { play }
import ./turns { back, board_of, out, take_turn }
import ./helpers/people { joined }

with scenarios

pub fn against_computers(host: TestClient, count: Int) -> Text {
  code = gathered([host])
  for _ in 0..count { host.send(Server.lobby.add_computer(code)) }
  start_game(host, code)
  code
}

// Waits for the player's turn, and makes a push that's allowed.
pub fn push_when_due(player: TestClient, code: Str) {
  expect becomes_true(10s, () => board_of(player, code).actions.has(:push))
  shown = board_of(player, code)
  push = [out(1), back(1), out(7), back(7)].first_where(
    it => coast.push_refusal(shown.coast, shown.moves.last()?.push, it) is none
  )
  take_turn([player], code, push else never)
}

test "one person plays a whole game against computer players" {
  play(() => {
    (ann, computers) = (joined("Ann"), each(1, 3))
    code = against_computers(ann, computers)
    for _ in 0..8 { push_when_due(ann, code) }
    wait(20s)
    waiting = board_of(ann, code)
    expect waiting.seats.count(it => it.has_locked) == computers and waiting.standings.is_empty()

    ann.send(guessing(ann, code))
    for seat, standing in board_of(ann, code).standings {
      expect standing.hand.guesses.find(none) == seat
      expect standing.hand.guesses.count(it => it is not none and it != standing.hand.ruler)
        == computers
    }

    expect board_of(ann, code).stage is :finished
  })
}

test "a computer player takes its turn after a restart, and only its own" {
  play(() => {
    ann = joined("Ann")
    code = against_computers(ann, 1)
    push_when_due(ann, code)
    moves = board_of(ann, code).moves.size
    kill()
    start([])
    wait(1m)
    expect board_of(ann, code).moves.size == moves + 1
  })
}

test "computer players stop when a game is called off" {
  play(() => {
    ann = joined("Ann")
    code = against_computers(ann, 3)
    ann.send(Server.lobby.call_off(code))
    wait(1m)
    expect board_of(ann, code).moves.is_empty()
  })
}
