// What's true of every saved game, whoever saved it. `State.invariants` tests these after each
// change, and on all the rows when another build may have saved them.
import server/saved_state
import ./game { Game, Player }
import ./state { State }

pub inline fn for_seats(before: State, after: State, edit checks: saved_state.Checks) {
  host_sits = after.games.all_new_values(before.games, saved => saved, host_has_first_seat)
  checks.guard_rule("the host keeps the first seat", host_sits)

  one_seat = after.games.all_new_values(before.games, saved => saved.players, are_distinct)
  checks.guard_rule("nobody holds two seats", one_seat)
}

pub inline fn for_deals(before: State, after: State, edit checks: saved_state.Checks) {
  dealt = after.games.all_changes(before.games, (code, _, _) => is_dealt_if_started(after, code))
    and after.deals.all_changes(before.deals, (code, _, _) => is_dealt_if_started(after, code))

  checks.guard_rule("a game is dealt exactly as it starts", dealt)
}

pub spec fn is_valid(db: State) -> Bool {
  every code: Text {
    is_dealt_if_started(db, code)
      and if db.games.row(code) is some(saved) {
        host_has_first_seat(saved) and saved.players.all_distinct(it => it)
      }
  }
}

pub proof fn new_state_is_valid() { claim is_valid(State {}) }

fn host_has_first_seat(saved: Game) -> Bool { saved.players[0] == :person(saved.host_id) }

fn are_distinct(players: List<Player>) -> Bool {
  claim result == players.all_distinct(it => it)

  every later in 0..players.size {
    every earlier in 0..later { players[earlier] != players[later] }
  }
}

// A deal that belonged to another game couldn't be read by this one's players.
fn is_dealt_if_started(db: State, code: Str) -> Bool {
  is_started = db.games.get(code)?.first_seat is not none
  if db.deals.get(code) is some(deal) { is_started and deal.owner == code } else { not is_started }
}
