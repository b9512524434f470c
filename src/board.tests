// What's hidden until all guesses are locked, and what's shown then.
import calls { Seen }
import tasks
import server/scenarios { TestClient, anonymous, wait }
import server/two_worlds
import ../share/rulers { Ruler }
import ./lobby
import ./main { play, play_with_deals }
import ./turns
import ./helpers/boards { board_of, players_in, ruler_of }
import ./helpers/moves { locking_in, play_out }
import ./helpers/people { joined, reset_password }
import ./helpers/refusals { refusal }
import ./helpers/stages { gathered, played_out, started }

with scenarios

test "the rulers and the scores come out with the last guess, and not before" {
  play(() => {
    (ann, bo, onlooker) = (joined("Ann"), joined("Bo"), joined("Cy"))
    code = played_out([ann, bo])
    rulers = [ruler_of(ann, code), ruler_of(bo, code)]
    ann.send(Server.turns.lock_guesses(code, [none, rulers[1]]))
    for viewer in [copy ann, copy bo, copy onlooker] {
      shown = board_of(viewer, code)
      expect shown.standings.is_empty() and shown.seats.map(it => it.has_locked) == [true, false]
    }

    wrong = Ruler.all.first_where(it => not rulers.has(it)) else never
    bo.send(Server.turns.lock_guesses(code, [wrong, none]))
    standings = board_of(onlooker, code).standings
    expect standings.map(it => it.hand.ruler) == rulers
    expect standings.map(it => it.hand.guesses) == [[none, rulers[1]], [wrong, none]]
    expect standings.map(it => it.score.guess_points) == [3, 0]
    expect refusal(ann, Server.lobby.call_off(code)) == "This game is already over."
  })
}

test "a player guesses once, for every rival, after the last round" {
  play(() => {
    (ann, bo, cy) = (joined("Ann"), joined("Bo"), joined("Cy"))
    code = started([ann, bo, cy])
    expect refusal(ann, locking_in(ann, code)) == "Guessing begins after the eighth round."
    play_out([ann, bo, cy], code)
    expect refusal(joined("Di"), locking_in(ann, code)) == "You aren't playing in this game."

    (own, other) = (ruler_of(ann, code), ruler_of(bo, code))
    incomplete: List<List<Ruler?>> = [
      [],
      [none, other],
      [none, other, none],
      [other, other, other],
      [none, other, other, other],
    ]
    for guesses in incomplete {
      expect refusal(ann, Server.turns.lock_guesses(code, guesses))
        == "Guess one ruler for each of your rivals."
    }

    expect refusal(ann, Server.turns.lock_guesses(code, [none, other, own]))
      .starts_with("You hold that ruler")
    ann.send(locking_in(ann, code))
    expect refusal(ann, locking_in(ann, code, 1)) == "Your guesses are already locked."
  })
}

test "when everyone locks in at once, every guess counts" {
  play(() => {
    people = [joined("Ann"), joined("Bo"), joined("Cy")]
    code = played_out(people)
    calls = people.map(person => locking_in(person, code))
    simulate(only: [], () => {
      expect tasks.map_index(3, seat => refusal(people[seat], calls[seat])) == ["", "", ""]
      expect board_of(people[0], code).standings.map(it => it.hand.guesses.size) == [3, 3, 3]
    })
  })
}

test "calling a game off reveals nothing" {
  play(() => {
    (ann, bo) = (joined("Ann"), joined("Bo"))
    code = played_out([ann, bo])
    bo.send(locking_in(bo, code))
    wait(24h)
    bo.send(Server.lobby.call_off(code))
    expect board_of(ann, code).standings.is_empty()
    expect refusal(ann, locking_in(ann, code)) == "This game has been called off."
  })
}

test "when the last guess races a call-off, the rulers come out only if the guess won" {
  play(() => {
    (ann, bo) = (joined("Ann"), joined("Bo"))
    code = played_out([ann, bo])
    ann.send(locking_in(ann, code))
    wait(24h)
    last_guess = locking_in(bo, code)
    simulate(only: [], () => {
      answers =
        tasks.all(() => refusal(bo, last_guess), () => refusal(ann, Server.lobby.call_off(code)))
      shown = board_of(bo, code)
      if shown.stage is :finished {
        expect answers == ("", "This game is already over.") and shown.standings.size == 2
      } else {
        expect answers == ("This game has been called off.", "") and shown.standings.is_empty()
      }
    })
  })
}

// This plays a scene twice, with different guesses, and then tries every route as each outsider.
test "nobody can tell what a player has guessed while a guess is still open" {
  set_time_limit(5m)
  two_worlds.run(play, worlds => {
    (ann, bo, cy, onlooker) = (joined("Ann"), joined("Bo"), joined("Cy"), joined("Di"))
    code = played_out([ann, bo, cy])
    (first, second) = (locking_in(bo, code, 0), locking_in(bo, code, 1))
    _ = worlds.secretly_either(
      owner: bo,
      outsiders: [ann, onlooker, anonymous()],
      () => bo.post_call(first),
      () => bo.post_call(second),
    )
    reset_passwords([ann, onlooker, anonymous()])
  })
}

fn play_with_two_deals(scene: fn()) {
  play_with_deals([[1, 2, 3, 4], [1, 4, 3, 2]], first_seat: 1, scene)
}

// The same with different deals, in which Ann's ruler stays and Bo's doesn't.
test "nobody can tell a rival's ruler while a guess is still open" {
  set_time_limit(5m)
  is_played_out = each(false, true)
  two_worlds.run(play_with_two_deals, worlds => {
    (ann, bo, onlooker) = (joined("Ann"), joined("Bo"), joined("Cy"))
    code = gathered([ann, bo])
    start = Server.lobby.start(code, Seen.of(players_in(ann, code)))

    // Bo's try at starting is refused, but it uses up the first deal.
    _ = worlds.secretly(owner: bo, outsiders: [ann, onlooker, anonymous()], () => {
      expect refusal(bo, start) == "Only the host can do that."
      bo.post_call(Server.board.show(code))
    })

    ann.send(start)
    expect ruler_of(ann, code) is :one
    if is_played_out { play_out([ann, bo], code) }

    // two_worlds can't make up a guess that's accepted, so it's shown one in another game. Ruler 2
    // is Bo's in just one world.
    ann.send(Server.turns.lock_guesses(played_out([ann, onlooker]), [none, :two]))
    reset_passwords([ann, onlooker, anonymous()])
  })
}

// two_worlds can't make up a code that works, so each outsider is given one for a spare account.
fn reset_passwords(outsiders: [TestClient]) {
  for number, outsider in outsiders {
    _ = joined("spare-{number}")
    reset_password(outsider, "spare-{number}")
  }
}
