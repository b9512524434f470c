import server/scenarios { kill, start, wait }
import ./lobby
import ./main { play }
import ./helpers/boards { board_of }
import ./helpers/moves { locking_in, push_when_due }
import ./helpers/people { joined }
import ./helpers/stages { against_computers }

with scenarios

test "one person plays a whole game against computer players" {
  play(() => {
    (ann, computers) = (joined("Ann"), each(1, 3))
    code = against_computers(ann, computers)
    for _ in 0..8 { push_when_due(ann, code) }
    wait(20s)
    waiting = board_of(ann, code)
    expect waiting.seats.count(it => it.has_locked) == computers and waiting.standings.is_empty()

    ann.send(locking_in(ann, code))
    for seat, standing in board_of(ann, code).standings {
      expect standing.hand.guesses.find(none) == seat
      expect standing.hand.guesses.count(it => it is not none and it != standing.hand.ruler)
        == computers
    }

    expect board_of(ann, code).stage is :finished
  })
}

test "a computer player takes its turn after a restart, and only its own" {
  play(() => {
    ann = joined("Ann")
    code = against_computers(ann, 1)
    push_when_due(ann, code)
    moves = board_of(ann, code).moves.size
    kill()
    start([])
    wait(1m)
    expect board_of(ann, code).moves.size == moves + 1
  })
}

test "computer players stop when a game is called off" {
  play(() => {
    ann = joined("Ann")
    code = against_computers(ann, 3)
    ann.send(Server.lobby.call_off(code))
    wait(1m)
    expect board_of(ann, code).moves.is_empty()
  })
}
