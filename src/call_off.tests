// Who may call off a game that has started, and who is offered that.
import tasks
import test_tabs { css }
import server/scenarios { TestClient, becomes_true, wait }
import ./board
import ./lobby
import ./main { play }
import ./turns
import ./helpers/boards { board_of }
import ./helpers/moves { locking_in, out, push_when_due, pushing, take_turn }
import ./helpers/people { joined, name_of }
import ./helpers/refusals { refusal }
import ./helpers/stages {
  against_computers, gathered, played_out, start_game, started, started_in_order,
}
import ./helpers/tabs { open_game }

with scenarios, test_tabs

const waiting_for_you = "You can't call a game off while it's waiting for you."

const too_soon =
  "A game that has started can't be called off until nothing has happened in it for a day."

// Returns the names of those who are offered the button, and checks that the rest are refused.
fn offered_to(people: [TestClient], code: Str) -> Text {
  var names = List<Text>()
  for person in people {
    if person.send(Server.board.may_call_off(code)) {
      names.push(name_of(person))
    } else {
      expect person.send(Server.lobby.call_off(code)) fails e and e.kind is :forbidden
    }
  }

  names.join(" ")
}

// Returns a game that the first person hosts, in which it's their turn.
fn at_hosts_turn(people: [TestClient]) -> Text {
  code = started(people)
  while board_of(people[0], code).turn != 0 { take_turn(people, code, out(12)) }
  code
}

test "only a player who has waited a day for someone else's move may call a game off" {
  play(() => {
    (ann, bo) = (joined("Ann"), joined("Bo"))
    everyone = [ann, bo, joined("Onlooker")]
    code = at_hosts_turn([ann, bo])
    expect offered_to(everyone, code) == ""
    expect refusal(ann, Server.lobby.call_off(code)) == waiting_for_you
    wait(23h + 59m)
    expect offered_to(everyone, code) == ""
    expect refusal(bo, Server.lobby.call_off(code)) == too_soon
    wait(1m)
    expect offered_to(everyone, code) == "Bo"
    wait(1h)
    expect offered_to(everyone, code) == "Bo"
    expect refusal(ann, Server.lobby.call_off(code)) == waiting_for_you

    take_turn([ann], code, out(0))
    expect offered_to(everyone, code) == ""
    wait(23h + 59m)
    expect refusal(ann, Server.lobby.call_off(code)) == too_soon
    wait(1m)
    expect offered_to(everyone, code) == "Ann"
    ann.send(Server.lobby.call_off(code))
    expect board_of(bo, code).stage is :called_off
  })
}

test "during the guessing, only those who have locked in may, after a quiet day" {
  play(() => {
    (ann, bo, cy) = (joined("Ann"), joined("Bo"), joined("Cy"))
    people = [ann, bo, cy]
    code = played_out(people)
    bo.send(locking_in(bo, code))
    expect offered_to(people, code) == ""
    wait(24h)
    expect offered_to(people, code) == "Bo"
    expect refusal(ann, Server.lobby.call_off(code)) == waiting_for_you
    ann.send(locking_in(ann, code))
    expect offered_to(people, code) == ""
    wait(24h)
    expect offered_to(people, code) == "Ann Bo"
  })
}

test "a host whose rivals are all computer players may at any time" {
  play(() => {
    (ann, is_guessing) = (joined("Ann"), each(false, true))
    code = against_computers(ann, 2)
    expect offered_to([ann, joined("Onlooker")], code) == "Ann"
    if is_guessing {
      for _ in 0..8 { push_when_due(ann, code) }
    }

    wait(20s)
    expect board_of(ann, code).actions.has(if is_guessing { :guess } else { :push })
    ann.send(Server.lobby.call_off(code))
    expect offered_to([ann], code) == ""
  })
}

test "a host who has a person among their rivals may not" {
  play(() => {
    (ann, bo) = (joined("Ann"), joined("Bo"))
    code = gathered([ann, bo])
    ann.send(Server.lobby.add_computer(code))
    start_game(ann, code)
    expect offered_to([ann, bo], code) == ""
  })
}

test "someone who has resigned still counts as a person" {
  play(() => {
    (ann, bo) = (joined("Ann"), joined("Bo"))
    code = gathered([ann, bo])
    ann.send(Server.lobby.add_computer(code))
    start_game(ann, code)
    bo.send(Server.turns.resign(code))
    expect offered_to([ann, bo], code) == ""
    wait(25h)
    expect offered_to([ann, bo], code) == ""
  })
}

test "resigning restarts the quiet day, and with no clock nobody forfeits for being slow" {
  play(() => {
    people = [joined("Ann"), joined("Bo"), joined("Cy")]
    code = at_hosts_turn(people)
    for _ in 0..2 { take_turn(people, code, out(0)) }
    moves = board_of(people[0], code).moves
    wait(23h)
    people[1].send(Server.turns.resign(code))
    wait(23h + 59m)
    expect offered_to(people, code) == ""
    wait(1m)
    expect offered_to(people, code) == "Ann"
    wait(168h)
    shown = board_of(people[0], code)
    expect shown.moves == moves and shown.seats.map(it => it.has_forfeited) == [false, true, false]
    expect offered_to(people, code) == "Ann"
  })
}

test "nobody calls off a game with a clock once two people have started it" {
  play(() => {
    people = [joined("Ann"), joined("Bo"), joined("Cy")]
    code = gathered(people, pace: :relaxed)
    wait(49h)
    expect offered_to(people, code) == "Ann Bo Cy"
    start_game(people[0], code)
    wait(25h)
    expect offered_to(people, code) == "" and board_of(people[0], code).moves.is_empty()
    expect refusal(people[0], Server.lobby.call_off(code))
      == "A game with a clock can't be called off once it has started."
  })
}

test "the host may call off a Live game before it starts, or against Gull until she forfeits" {
  play(() => {
    ann = joined("Ann")
    code = gathered([ann], pace: :live)
    ann.send(Server.lobby.add_computer(code))
    expect offered_to([ann], code) == "Ann"
    start_game(ann, code)
    expect offered_to([ann], code) == "Ann"
    if each(false, true) { wait(4m + 5s) } else { ann.send(Server.turns.resign(code)) }
    expect refusal(ann, Server.lobby.call_off(code)) == "You've forfeited this game."
  })
}

test "when a late move races a call-off, only one of them happens" {
  play(() => {
    (code, people) = started_in_order([joined("Ann"), joined("Bo")])
    wait(24h)
    simulate(only: [], () => {
      answers = tasks.all(
        () => refusal(people[0], pushing(code, 0, out(0))),
        () => refusal(people[1], Server.lobby.call_off(code)),
      )
      shown = board_of(people[0], code)
      if shown.stage is :called_off {
        expect answers == ("This game has been called off.", "") and shown.moves.is_empty()
      } else {
        expect answers == ("", waiting_for_you) and shown.moves.size == 1
      }
    })
  })
}

test "the button comes after a quiet day and goes with the next move, and a late press is told why" {
  play(() => {
    (ann, bo) = (joined("Ann"), joined("Bo"))
    code = at_hosts_turn([ann, bo])
    wait(23h + 59m)
    (host, guest) = (open_game(ann, code), open_game(bo, code))
    expect not guest.is_visible("Call off this game")
    wait(65s)
    expect guest.is_visible("Call off this game") and not host.is_visible("Call off this game")

    guest.click("Call off this game")
    guest.set_network(:late_request(2s))
    guest.click("Call it off")
    take_turn([ann], code, out(0))
    expect becomes_true(10s, () => guest.has_text(css("body"), waiting_for_you))
    expect guest.is_visible("Your turn") and not guest.is_visible("Call off this game")
  })
}
