// Which refusal someone gets when there's more than one reason to refuse them.
import server/scenarios { wait }
import ./lobby
import ./main { play }
import ./rematch
import ./turns
import ./helpers/boards { players_in }
import ./helpers/moves { locking_in, out, pushing }
import ./helpers/people { joined }
import ./helpers/refusals { forfeited, out_of_time, refusal, was_removed }
import ./helpers/stages { gathered, start_game, started_in_order }

with scenarios

const called_off = "This game has been called off."
const only_the_host = "Only the host can do that."

test "in a game that's called off, a forfeit is the reason that comes first" {
  play(() => {
    (code, people) = started_in_order([joined("Ann"), joined("Bo"), joined("Cy")])
    (leaver, caller, onlooker) = (people[1], people[2], joined("Di"))
    leaver.send(Server.turns.resign(code))
    wait(24h)
    caller.send(Server.lobby.call_off(code))
    for call in [pushing(code, 0, out(0)), locking_in(leaver, code), Server.turns.resign(code)] {
      expect refusal(leaver, call) == forfeited
      expect refusal(caller, call) == called_off and refusal(onlooker, call) == called_off
    }

    for person in people + [onlooker] {
      for call in [
        Server.lobby.join(code),
        Server.lobby.leave(code),
        Server.lobby.add_computer(code),
      ] {
        expect refusal(person, call) == called_off
      }

      expect person.send(Server.rematch.play_again(code)) fails e and e.message == called_off
      expect refusal(person, Server.lobby.call_off(code)) == "This game is already over."
    }
  })
}

test "that a game is full is the last reason, and a start comes before a removal" {
  play(() => {
    (ann, bo, cy, di) = (joined("Ann"), joined("Bo"), joined("Cy"), joined("Di"))
    code = gathered([ann, bo, cy])
    (join, add_computer) = (Server.lobby.join(code), Server.lobby.add_computer(code))
    ann.send(Server.lobby.remove(code, players_in(ann, code)[2]))
    for _ in 0..2 { ann.send(add_computer) }
    expect refusal(bo, join) == "You're already in this game." and refusal(cy, join) == was_removed
    expect refusal(bo, add_computer) == only_the_host
    expect di.send(join) fails e and e.message == "This game is full." and e.kind is :forbidden
    expect ann.send(add_computer) fails e
      and e.message == "This game is full."
      and e.kind is :invalid

    start_game(ann, code)
    expect refusal(bo, join) == "You're already in this game."
    expect refusal(bo, add_computer) == only_the_host
    for answer in [refusal(cy, join), refusal(di, join), refusal(ann, add_computer)] {
      expect answer == "This game has already started."
    }
  })
}

test "a push that a stand-in has made is too late for good, unless its player has forfeited" {
  play(() => {
    (code, people) = started_in_order([joined("Ann"), joined("Bo")], pace: :live)
    wait(2m + 1s)
    missed = pushing(code, 0, out(0))
    expect refusal(people[0], missed) == out_of_time
    expect refusal(people[0], pushing(code, 1, out(0))) == "It isn't your turn."
    expect refusal(people[1], missed).starts_with("The coast has changed")
    people[0].send(Server.turns.resign(code))
    expect refusal(people[0], missed) == forfeited
  })
}
