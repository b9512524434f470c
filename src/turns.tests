import tasks
import server/scenarios { kill, start, wait }
import ./lobby
import ./main { play, play_with_deals }
import ./helpers/boards { board_of, ruler_of }
import ./helpers/moves { back, out, pushing, take_turn }
import ./helpers/people { joined }
import ./helpers/refusals { refusal }
import ./helpers/stages { gathered, started, started_in_order }

with scenarios

test "everyone is dealt a different ruler, and an onlooker none" {
  play(() => {
    (code, people) = started_in_order(["Ann", "Bo", "Cy", "Di"].map(name => joined(name)))
    expect people.map(it => board_of(it, code).my_hand?.ruler.stride else 0).sorted()
      == [1, 2, 3, 4]
    expect board_of(joined("Ed"), code).my_hand is none
  })
}

// The tests of secrets would pass for nothing if both of their deals were the same.
test "a scene gets the deals and the first player that it asks for" {
  play_with_deals([[3, 1, 4, 2], [2, 4, 1, 3]], first_seat: 2, () => {
    people = ["Ann", "Bo", "Cy", "Di"].map(name => joined(name))
    for strides in [[3, 1, 4, 2], [2, 4, 1, 3], [2, 4, 1, 3]] {
      code = started(people)
      expect people.map(it => ruler_of(it, code).stride) == strides
      expect board_of(people[0], code).turn == 2
    }
  })
}

test "the host doesn't always go first, or always get the same ruler" {
  play(() => {
    people = [joined("Ann"), joined("Bo"), joined("Cy")]
    boards = List.filled_by(30, _ => board_of(people[0], started(people)))
    expect Set.of(boards.map(it => it.turn)).size == 3
    expect Set.of(boards.map(it => it.my_hand?.ruler)).size == 4
  })
}

test "players take turns for eight rounds, and nobody else moves" {
  play(() => {
    (code, people) = started_in_order([joined("Ann"), joined("Bo"), joined("Cy")])
    expect refusal(joined("Di"), pushing(code, 0, out(0))) == "You aren't playing in this game."
    for number in 0..24 {
      call = pushing(code, number, out(number % 12))
      expect refusal(people[(number + 1) % 3], call) == "It isn't your turn."
      expect refusal(people[(number + 2) % 3], call) == "It isn't your turn."
      people[number % 3].send(call)
    }

    shown = board_of(people[0], code)
    expect shown.coast == [6, 6, 6, 6, 6, 6, 6, 6, 6, 6, 6, 6, 4] and shown.stage is :guessing
    expect shown.moves[21].seat == shown.my_seat
    expect refusal(people[0], pushing(code, 24, out(0))) == "All eight rounds have been played."
  })
}

test "nobody moves before the start, or after a game is called off" {
  play(() => {
    (ann, bo) = (joined("Ann"), joined("Bo"))
    expect refusal(ann, pushing(gathered([ann, bo]), 0, out(0))) == "This game hasn't started yet."
    (code, people) = started_in_order([ann, bo])
    wait(24h)
    people[1].send(Server.lobby.call_off(code))
    expect refusal(people[0], pushing(code, 0, out(0))) == "This game has been called off."
  })
}

test "the previous move can't be undone, but an earlier one can" {
  play(() => {
    (code, people) = started_in_order([joined("Ann"), joined("Bo")])
    for _ in 0..3 { take_turn(people, code, out(6)) }
    expect refusal(people[1], pushing(code, 3, back(6))) == "That would undo the previous move."
    expect refusal(people[1], pushing(code, 3, out(6))) == "That point is as far out as it can go."
    take_turn(people, code, back(0))
    take_turn(people, code, back(6))
    expect board_of(people[0], code).coast == [3, 4, 4, 4, 4, 4, 6, 4, 4, 4, 4, 4, 4]
  })
}

test "a move from a screen that's a round behind is refused" {
  play(() => {
    (code, people) = started_in_order([joined("Ann"), joined("Bo")])
    for _ in 0..2 { take_turn(people, code, out(6)) }
    expect refusal(people[0], pushing(code, 0, out(2))).starts_with("The coast has changed")
  })
}

test "of several moves that one player sends at once, only one is made" {
  play(() => {
    simulate(only: [], () => {
      (code, people) = started_in_order([joined("Ann"), joined("Bo")])
      answers = tasks.map_index(3, point => refusal(people[0], pushing(code, 0, out(point))))
      expect answers.sorted() == ["", "It isn't your turn.", "It isn't your turn."]
      expect board_of(people[1], code).coast.sum() == 13 * 4 + 1
    })
  })
}

test "a move is made once, even if the server crashes or its disk fails" {
  play(() => {
    (code, people) = started_in_order([joined("Ann"), joined("Bo")])
    same_call = people[0].with_header("idempotency-key", "first-move")
    _ = simulate(() => same_call.post_call(pushing(code, 0, out(3))))
    same_call.send(pushing(code, 0, out(3)))
    expect board_of(people[1], code).moves.map(it => it.push) == [out(3)]
  })
}

test "a restart keeps the coast, the turn and the rulers" {
  play(() => {
    (code, people) = started_in_order([joined("Ann"), joined("Bo")])
    take_turn(people, code, out(3))
    before = people.map(it => board_of(it, code))
    kill()
    start([])
    expect people.map(it => board_of(it, code)) == before
  })
}
