import tasks
import server/scenarios { anonymous, kill, wait }
import ./board
import ./games
import ./main { play }
import ./helpers/boards { players_in, seat_names }
import ./helpers/people { joined }
import ./helpers/refusals { hosted_too_many, refusal, was_removed }
import ./helpers/stages { gathered, start_game }

with scenarios

test "people join and leave, and the host adds and removes players" {
  play(() => {
    (ann, bo, cy) = (joined("Ann"), joined("Bo"), joined("Cy"))
    code = gathered([ann, bo, cy])
    expect refusal(bo, Server.lobby.join(code)) == "You're already in this game."
    ann.send(Server.lobby.add_computer(code))
    expect seat_names(bo, code) == ["Ann", "Bo", "Cy", "Gull"]
    expect refusal(ann, Server.lobby.add_computer(code)) == "This game is full."

    bo.send(Server.lobby.leave(code))
    ann.send(Server.lobby.remove(code, players_in(ann, code)[1]))
    ann.send(Server.lobby.add_computer(code))
    expect seat_names(bo, code) == ["Ann", "Gull", "Puffin"]
    expect bo.send(Server.games.mine()).is_empty()
  })
}

test "a removed person never sits in that game again, and anyone else may come back" {
  play(() => {
    (ann, bo, cy) = (joined("Ann"), joined("Bo"), joined("Cy"))
    code = gathered([ann, bo, cy])
    players = players_in(ann, code)
    ann.send(Server.lobby.remove(code, players[2]))
    expect refusal(cy, Server.lobby.join(code)) == was_removed
    kill()
    scenarios.start([])
    expect refusal(cy, Server.lobby.join(code)) == was_removed

    bo.send(Server.lobby.leave(code))
    ann.send(Server.lobby.remove(code, players[1]))
    bo.send(Server.lobby.join(code))
    ann.send(Server.lobby.add_computer(code))
    ann.send(Server.lobby.remove(code, :computer(:gull)))
    ann.send(Server.lobby.add_computer(code))
    expect seat_names(cy, code) == ["Ann", "Bo", "Gull"]
    expect refusal(cy, Server.lobby.join(code)) == was_removed
    expect seat_names(cy, gathered([ann, cy])) == ["Ann", "Cy"]
  })
}

test "someone who leaves just as they're removed may come back only if they left first" {
  play(() => {
    (ann, bo) = (joined("Ann"), joined("Bo"))
    code = gathered([ann, bo])
    remove_bo = Server.lobby.remove(code, players_in(ann, code)[1])
    simulate(only: [], () => {
      answers =
        tasks.all(() => refusal(ann, remove_bo), () => refusal(bo, Server.lobby.leave(code)))
      expect answers == ("", "") or answers == ("", "You aren't playing in this game.")
      expect refusal(bo, Server.lobby.join(code)) == if answers.1 == "" { "" } else { was_removed }
    })
  })
}

test "only the host arranges a game, and the host stays in it" {
  play(() => {
    (ann, bo, cy) = (joined("Ann"), joined("Bo"), joined("Cy"))
    code = gathered([ann, bo])
    players = players_in(ann, code)
    for call in [
      Server.lobby.add_computer(code),
      Server.lobby.remove(code, players[1]),
      Server.lobby.start(code, Seen.of(players)),
    ] {
      expect refusal(bo, call) == "Only the host can do that."
      expect refusal(cy, call) == "You aren't playing in this game."
      expect anonymous().send(call) fails e and e.kind is :signed_out
    }

    expect refusal(ann, Server.lobby.leave(code))
      == "The host can't leave, but can call the game off."
    expect refusal(ann, Server.lobby.remove(code, players[0])) == "The host can't be removed."
    expect refusal(cy, Server.lobby.join("22222222")) == "There's no game with that code."
  })
}

test "a game starts with the two or more players that its host saw, and they then stay" {
  play(() => {
    (ann, bo, cy) = (joined("Ann"), joined("Bo"), joined("Cy"))
    code = gathered([ann])
    start_alone = Server.lobby.start(code, Seen.of(players_in(ann, code)))
    expect refusal(ann, start_alone) == "It takes two to play."
    bo.send(Server.lobby.join(code))
    expect refusal(ann, start_alone) == "Someone has just joined or left. Check who's playing."

    start_game(ann, code)
    players = players_in(ann, code)
    too_late = "This game has already started."
    expect refusal(cy, Server.lobby.join(code)) == too_late
    expect refusal(bo, Server.lobby.leave(code)) == too_late
    expect refusal(ann, Server.lobby.leave(code)) == too_late
    expect refusal(ann, Server.lobby.remove(code, players[1])) == too_late
    expect refusal(ann, Server.lobby.start(code, Seen.of(players))) == too_late
  })
}

test "five people race for three seats, and exactly three get one" {
  play(() => {
    simulate(only: [], () => {
      ann = joined("Ann")
      code = gathered([ann])
      guests = ["Bo", "Cy", "Di", "Ed", "Flo"].map(name => joined(name))
      answers = tasks.map_index(guests.size, i => refusal(guests[i], Server.lobby.join(code)))
      expect answers.sorted() == ["", "", "", "This game is full.", "This game is full."]
      expect players_in(ann, code).size == 4
    })
  })
}

test "before the start, the host may call a game off at once, and a guest after a quiet day" {
  play(() => {
    (ann, bo, cy) = (joined("Ann"), joined("Bo"), joined("Cy"))
    (first, second) = (gathered([ann, bo]), gathered([ann, bo]))
    ann.send(Server.lobby.call_off(first))
    expect refusal(cy, Server.lobby.join(first)) == "This game has been called off."
    expect refusal(ann, Server.lobby.call_off(first)) == "This game is already over."

    wait(2h)
    ann.send(Server.lobby.add_computer(second))
    wait(23h)
    expect not bo.send(Server.board.may_call_off(second))
    expect refusal(bo, Server.lobby.call_off(second))
      .starts_with("Only the host can call a game off")
    wait(61m)
    expect bo.send(Server.board.may_call_off(second))
    expect refusal(cy, Server.lobby.call_off(second)) == "You aren't playing in this game."
    bo.send(Server.lobby.call_off(second))
    expect ann.send(Server.board.show(second)).stage is :called_off
  })
}

test "removing someone who has already left doesn't start the quiet day again" {
  play(() => {
    (ann, bo, cy) = (joined("Ann"), joined("Bo"), joined("Cy"))
    code = gathered([ann, bo, cy])
    remove_cy = Server.lobby.remove(code, players_in(ann, code)[2])
    cy.send(Server.lobby.leave(code))
    wait(23h)
    ann.send(remove_cy)
    wait(61m)
    expect bo.send(Server.board.may_call_off(code))
  })
}

test "someone can host 200 games a day, and calling them off makes no room for more" {
  play(() => {
    (ann, bo) = (joined("Ann"), joined("Bo"))
    for _ in 0..199 { ann.send(Server.lobby.call_off(gathered([ann]))) }
    last = gathered([ann, bo])
    expect ann.send(Server.lobby.create(:the_teeth)) fails e and e.message == hosted_too_many

    // She can still play, and so can everyone else.
    start_game(ann, last)
    _ = gathered([bo, ann])
    wait(24h)
    _ = gathered([ann])
  })
}

test "of several games that are created at once, only those within the limit are" {
  play(() => {
    ann = joined("Ann")
    for _ in 0..198 { _ = gathered([ann]) }
    simulate(only: [], () => {
      statuses = tasks.map_index(4, _ => ann.post_call(Server.lobby.create(:the_teeth)).status())
      expect statuses.sorted() == [200, 200, 403, 403]
    })
  })
}

// A copy of a process, as on a restored machine, draws the same numbers as the original at first.
// Only its bytes come fresh from the system.
locked type CopiedProcess {}

CopiedProcess is Random {
  forward bytes

  fn below(edit self, _n: Int) -> Int { 0 }
}

test "a copy of the server doesn't give out the same codes" {
  with Random = CopiedProcess {} { expect random_code() != random_code() }
}

// Everyone sees who goes first, and the proofs take that and the deal as they're drawn.
test "who goes first says nothing about the deal" {
  players = Seen.of(Bot.all.map(bot => Player.computer(bot)) + [Player.person("ann")])
  var counts = Map<(Int, List<Int>), Int>()
  for _ in 0..9_600 {
    drawn = draw_lots("CODE", players)
    counts.get_or_insert((drawn.first_seat, drawn.deal.rulers.map(it => it.stride)), 0) += 1
  }

  expect counts.size == 4 * 24 and counts.all((_, count) => 40 <= count <= 160)
}
