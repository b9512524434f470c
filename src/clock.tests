// Deadlines, and what happens to those who miss them.
import sim
import tasks
import server/scenarios { kill, start, wait }
import ../share/paces { Pace }
import ./lobby
import ./main { play }
import ./turns
import ./helpers/boards { board_of, forfeits, movers }
import ./helpers/moves { locking_in, out, push_when_due, pushing }
import ./helpers/people { joined, name_of }
import ./helpers/refusals { forfeited, out_of_time, refusal, too_late_to_guess }
import ./helpers/stages { gathered, played_out, start_game, started_in_order }

with scenarios

test "a push is accepted until the deadline, and then the stand-in makes that one" {
  play(() => {
    (pace, limit) = each((Pace.live, 2m), (Pace.relaxed, 48h))
    (code, people) = started_in_order([joined("Ann"), joined("Bo")], pace: pace)
    wait(limit - 1s)
    people[0].send(pushing(code, 0, out(0)))
    wait(limit)
    expect refusal(people[1], pushing(code, 1, out(2))) == out_of_time
    wait(5s)
    expect movers(people[0], code) == "pS" and forfeits(people[0], code) == ""
    expect refusal(people[1], pushing(code, 1, out(2))) == out_of_time

    wait(limit - 6s)
    expect movers(people[0], code) == "pS"
    wait(6s)
    expect movers(people[0], code) == "pSS"
  })
}

test "someone forfeits by missing two turns in a row, and not two with one between" {
  play(() => {
    (code, people) = started_in_order([joined("Ann"), joined("Bo")], pace: :live)
    (keen, slow) = (people[0], people[1])
    for is_missed in [true, false, true, true] {
      expect forfeits(keen, code) == ""
      push_when_due(keen, code)
      if is_missed { wait(2m + 1s) } else { push_when_due(slow, code) }
    }

    expect movers(keen, code) == "pSpppSpS" and forfeits(keen, code) == name_of(slow)
    push_when_due(keen, code)
    expect refusal(slow, pushing(code, 9, out(0))) == forfeited
    wait(1.4s)
    expect movers(keen, code).size == 9
    wait(200ms)
    expect movers(keen, code).size == 10

    for _ in 5..8 { push_when_due(keen, code) }
    wait(2s)
    expect refusal(slow, locking_in(slow, code)) == forfeited
    keen.send(locking_in(keen, code))
    expect people.all(it => board_of(it, code).standings.is_empty())
    wait(2s)
    expect movers(keen, code) == "pSpppSpSpSpSpSpS" and board_of(keen, code).standings.size == 2
  })
}

test "someone who misses only their eighth turn is scored as usual" {
  play(() => {
    (code, people) = started_in_order([joined("Ann"), joined("Bo")], pace: :live)
    for number in 0..15 { push_when_due(people[number % 2], code) }
    wait(2m + 1s)
    expect refusal(people[1], pushing(code, 15, out(0))) == out_of_time
    wait(118s)
    for person in people { person.send(locking_in(person, code)) }
    expect movers(people[0], code) == "pppppppppppppppS" and forfeits(people[0], code) == ""
    expect board_of(people[0], code).standings.sum(it => it.score.wiggle_points) == 2
  })
}

test "a game that everyone walks away from finishes, and only a computer player can win it" {
  play(() => {
    (ann, bo, has_gull) = (joined("Ann"), joined("Bo"), each(false, true))
    code = gathered([ann, bo], pace: :live)
    if has_gull { ann.send(Server.lobby.add_computer(code)) }
    start_game(ann, code)
    wait(10m)
    shown = board_of(ann, code)
    expect shown.stage is :finished and forfeits(ann, code) == "Ann Bo"
    expect shown.moves.all(it => it.is_by_stand_in == (it.seat != 2))
    expect shown.moves.size == if has_gull { 24 } else { 16 }
    expect shown.standings.map(it => it.is_winner) == [false, false, true][..shown.seats.size]
  })
}

test "a deadline stays as it was when someone resigns, or the server restarts" {
  play(() => {
    (code, people) = started_in_order([joined("Ann"), joined("Bo"), joined("Cy")], pace: :relaxed)
    deadline = board_of(people[0], code).deadline else never
    wait(25h)
    people[1].send(Server.turns.resign(code))
    expect board_of(people[0], code).deadline == deadline
    kill()
    wait(22h + 59m)
    start([])
    expect board_of(people[0], code).deadline == deadline and movers(people[0], code) == ""
    wait(61s)
    expect movers(people[0], code) == "S"
  })
}

test "an outage costs only the turn that was under way" {
  play(() => {
    (code, people) = started_in_order([joined("Ann"), joined("Bo")], pace: :live)
    wait(30s)
    kill()
    wait(1h)
    start([])
    expect refusal(people[0], pushing(code, 0, out(0))) == out_of_time
    wait(119s)
    expect movers(people[0], code) == "S" and forfeits(people[0], code) == ""
    wait(3s)
    expect movers(people[0], code) == "SS"
  })
}

test "an outage that outlasts the guessing forfeits just those who hadn't locked in" {
  play(() => {
    people = [joined("Ann"), joined("Bo"), joined("Cy")]
    code = played_out(people, pace: :live)
    people[1].send(locking_in(people[1], code))
    kill()
    wait(1h)
    start([])
    expect refusal(people[0], locking_in(people[0], code)) == too_late_to_guess
    wait(5s)
    expect forfeits(people[0], code) == "Ann Cy" and board_of(people[0], code).stage is :finished
  })
}

test "when a push races its deadline, the turn gets just one push" {
  play(() => {
    (code, people) = started_in_order([joined("Ann"), joined("Bo")], pace: :live)
    wait(2m - 1s)
    simulate(only: [], () => {
      wait(1s - 1ms * Sim.below(40))
      answers = tasks.map_index(2, point => refusal(people[0], pushing(code, 0, out(point))))
      wait(5s)
      if movers(people[0], code) == "S" {
        expect answers == [out_of_time, out_of_time]
      } else {
        expect movers(people[0], code) == "p" and answers.sorted() == ["", "It isn't your turn."]
      }
    })
  })
}
