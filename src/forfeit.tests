// Resigning, and what follows a forfeit.
import tasks
import server/scenarios { wait }
import ./lobby
import ./main { play }
import ./turns
import ./helpers/boards { board_of, forfeits }
import ./helpers/moves { locking_in, out, push_when_due, pushing, take_turn }
import ./helpers/people { joined }
import ./helpers/refusals { forfeited, refusal, too_late_to_guess }
import ./helpers/stages { finished, gathered, played_out, started_in_order }

with scenarios

test "a stand-in plays on for someone who resigns, at a computer player's speed" {
  play(() => {
    (code, people) = started_in_order([joined("Ann"), joined("Bo")])
    (stayer, leaver) = (people[0], people[1])
    hand = board_of(leaver, code).my_hand
    leaver.send(Server.turns.resign(code))
    wait(1m)
    expect board_of(leaver, code).my_hand == hand and board_of(leaver, code).moves.is_empty()

    take_turn([stayer], code, out(0))
    expect refusal(leaver, pushing(code, 1, out(2))) == forfeited
    wait(1.4s)
    expect board_of(stayer, code).moves.size == 1 and board_of(leaver, code).actions.is_empty()
    wait(200ms)
    expect board_of(stayer, code).moves.map(it => it.is_by_stand_in) == [false, true]

    for _ in 1..8 { push_when_due(stayer, code) }
    wait(2s)
    expect refusal(leaver, locking_in(leaver, code)) == forfeited
    wait(2s)
    expect board_of(leaver, code).standings.is_empty()
    stayer.send(locking_in(stayer, code))
    shown = board_of(leaver, code)
    expect shown.stage is :finished and shown.moves.count(it => it.is_by_stand_in) == 8
    expect shown.actions == [:play_again]
  })
}

test "only a player in a game under way resigns, once, and before they've locked in" {
  play(() => {
    (ann, bo, cy) = (joined("Ann"), joined("Bo"), joined("Cy"))
    expect refusal(bo, Server.turns.resign(gathered([ann, bo]))) == "This game hasn't started yet."
    expect refusal(bo, Server.turns.resign(finished([ann, bo]))) == "This game is already over."

    code = played_out([ann, bo, cy])
    resign = Server.turns.resign(code)
    expect refusal(joined("Di"), resign) == "You aren't playing in this game."
    ann.send(locking_in(ann, code))
    expect refusal(ann, resign) == "Your guesses are already locked."
    bo.send(resign)
    expect refusal(bo, resign) == forfeited and forfeits(cy, code) == "Bo"

    wait(25h)
    ann.send(Server.lobby.call_off(code))
    expect refusal(cy, resign) == "This game has been called off."
    expect board_of(bo, code).standings.is_empty()
  })
}

test "someone who resigns and locks in at once does just one of them" {
  play(() => {
    (ann, bo) = (joined("Ann"), joined("Bo"))
    code = played_out([ann, bo])
    lock = locking_in(bo, code)
    simulate(only: [], () => {
      answers = tasks.all(() => refusal(bo, lock), () => refusal(bo, Server.turns.resign(code)))
      if forfeits(ann, code) == "Bo" {
        expect answers == (forfeited, "")
      } else {
        expect answers == ("", "Your guesses are already locked.")
      }
    })
  })
}

test "someone who resigned is told that the time for guesses ran out, but only once it has" {
  play(() => {
    (ann, bo, onlooker) = (joined("Ann"), joined("Bo"), joined("Cy"))
    code = played_out([ann, bo], pace: :live)
    bo.send(Server.turns.resign(code))
    ann.send(locking_in(ann, code))
    for (time, told) in [(119s, forfeited), (1s, too_late_to_guess), (24h, too_late_to_guess)] {
      wait(time)
      expect board_of(ann, code).stage is :finished
      expect refusal(bo, locking_in(bo, code)) == told
      expect refusal(ann, locking_in(ann, code)) == "Your guesses are already locked."
      expect refusal(onlooker, locking_in(ann, code)) == "You aren't playing in this game."
    }
  })
}
