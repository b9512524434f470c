import tasks
import test_tabs { css }
import server/scenarios { becomes_true, wait }
import ../share/paces { Pace }
import ./main { play }
import ./helpers/boards { board_of, players_in, seat_names }
import ./helpers/moves { locking_in, push_when_due }
import ./helpers/people { joined, people_called }
import ./helpers/refusals { hosted_too_many }
import ./helpers/stages { against_computers, finished, gathered, start_game, started }
import ./helpers/tabs { open_game }

with scenarios

test "one player asks for another game, and the other is invited to it" with test_tabs {
  play(() => {
    (ann, bo) = (joined("Ann"), joined("Bo"))
    code = finished([ann, bo], :the_teeth)
    (anns, bos) = (open_game(ann, code), open_game(bo, code))
    bos.click("Play again")
    expect bos.title() == "Bo's game · The Teeth"
    expect becomes_true(2s, () => anns.is_visible("Bo wants to play again."))
    wait(1s)
    anns.click("Play again")
    expect anns.address() == bos.address() and anns.is_visible("Waiting for Bo to start.")
  })
}

test "someone who finds the next game full watches it, and hosts another once it starts"
    with test_tabs {
  play(() => {
    (ann, bo) = (joined("Ann"), joined("Bo"))
    code = finished([ann, bo, joined("Cy")])
    next = ann.send(Server.rematch.play_again(code))
    for name in ["Di", "Ed", "Flo"] { joined(name).send(Server.lobby.join(next)) }
    tab = open_game(bo, code)
    tab.click("Play again")
    expect tab.is_visible("This game is full, but you can stay and watch.")

    start_game(ann, next)
    tab.visit("/games/{code}")
    tab.click("Play again")
    expect tab.title() == "Bo's game · Long Strand"
    expect tab.texts(css(".taken > div, .taken .badge")) == ["Bo (you)", "Host"]
  })
}

test "whoever asks for another game is named as they were in the last one" {
  play(() => {
    sams = people_called(["Sam", "Sam"])
    code = finished(sams)
    _ = sams[1].send(Server.rematch.play_again(code))
    expect board_of(sams[0], code).rematch_host == "Sam (2)"
  })
}

test "players who all ask at once end up in one game" {
  play(() => {
    people = [joined("Ann"), joined("Bo"), joined("Cy")]
    code = finished(people)
    simulate(only: [], () => {
      next = tasks.map_index(3, seat => people[seat].send(Server.rematch.play_again(code)))
      expect Set.of(next).size == 1 and board_of(people[0], next[0]).seats.size == 3
    })
  })
}

test "only a finished game's players are offered another, and a new one if that's called off" {
  play(() => {
    (ann, bo, cy) = (joined("Ann"), joined("Bo"), joined("Cy"))
    expect ann.send(Server.rematch.play_again(started([ann, bo]))) fails e
      and e.message == "This game isn't finished yet."

    code = finished([ann, bo])
    next = ann.send(Server.rematch.play_again(code))
    expect ann.send(Server.rematch.play_again(code)) == next
    expect cy.send(Server.rematch.play_again(code)) fails e and e.kind is :forbidden
    expect board_of(cy, code).rematch_host is none

    ann.send(Server.lobby.call_off(next))
    expect bo.send(Server.rematch.play_again(code)) != next
  })
}

test "someone who can't host another game today can still join a friend's" {
  play(() => {
    (ann, bo) = (joined("Ann"), joined("Bo"))
    code = finished([ann, bo])
    for _ in 1..200 { _ = gathered([ann]) }
    expect ann.send(Server.rematch.play_again(code)) fails e and e.message == hosted_too_many
    next = bo.send(Server.rematch.play_again(code))
    expect ann.send(Server.rematch.play_again(code)) == next
  })
}

test "Play again hosts a new game, whatever other games are gathering" {
  play(() => {
    (ann, bo) = (joined("Ann"), joined("Bo"))
    others = [gathered([ann]), gathered([joined("Di")])]
    next = bo.send(Server.rematch.play_again(finished([ann, bo])))
    expect not others.has(next) and seat_names(bo, next) == ["Bo"]
  })
}

test "someone who is removed from the next game comes back to it as an onlooker" {
  play(() => {
    (ann, bo, cy) = (joined("Ann"), joined("Bo"), joined("Cy"))
    code = finished([ann, bo, cy])
    next = ann.send(Server.rematch.play_again(code))
    for guest in [copy bo, copy cy] { _ = guest.send(Server.rematch.play_again(code)) }
    ann.send(Server.lobby.remove(next, players_in(ann, next)[2]))
    expect cy.send(Server.rematch.play_again(code)) == next
    shown = board_of(cy, next)
    expect shown.my_seat is none and shown.seats.map(it => it.name) == ["Ann", "Bo"]
  })
}

test "computer players come along to the next game" {
  play(() => {
    ann = joined("Ann")
    code = against_computers(ann, 2)
    for _ in 0..8 { push_when_due(ann, code) }
    wait(20s)
    ann.send(locking_in(ann, code))
    next = ann.send(Server.rematch.play_again(code))
    expect seat_names(ann, next) == ["Ann", "Gull", "Puffin"]
  })
}

test "the next game has the same pace" {
  play(() => {
    (ann, bo, pace) = (joined("Ann"), joined("Bo"), each(Pace.all))
    next = bo.send(Server.rematch.play_again(finished([ann, bo], pace: pace)))
    expect board_of(ann, next).pace == pace
  })
}
