// What's true of every saved game, whoever saved it. `State.invariants` tests these after each
// change, and on all the rows when another build may have saved them.
import server/private_rows
import server/saved_state
import ../share/limits { max_players }
import ../share/rulers { Ruler }
import ./game { Game, Player }
import ./state { State }

// These three are inline so that a proof can see what they've tested.
pub inline fn for_games(before: State, after: State, edit checks: saved_state.Checks) {
  host_sits = after.games.all_new_values(before.games, saved => saved, host_has_first_seat)
  checks.guard_rule("the host keeps the first seat", host_sits)

  one_seat = after.games.all_new_values(before.games, saved => saved.players, are_distinct)
  checks.guard_rule("nobody holds two seats", one_seat)

  kept_out = after.games.all_new_values(before.games, saved => saved, seats_nobody_removed)
  checks.guard_rule("someone whom the host removed has no seat", kept_out)

  timed = after.games.all_new_values(before.games, saved => saved, has_deadline_if_timed)
  checks.guard_rule("a game has a deadline exactly if it has a clock and has started", timed)
}

pub inline fn for_deals(before: State, after: State, edit checks: saved_state.Checks) {
  dealt = after.games.all_changes(before.games, (code, _, _) => is_dealt_if_started(after, code))
    and after.deals.all_changes(before.deals, (code, _, _) => is_dealt_if_started(after, code))

  checks.guard_rule("a game is dealt exactly as it starts", dealt)
}

pub inline fn for_guesses(before: State, after: State, edit checks: saved_state.Checks) {
  complete = after.guesses.all_changes(before.guesses, ((code, seat), _, _) => {
    guesses_are_complete(after, code, seat)
  })

  checks.guard_rule(
    "saved guesses name a ruler for each rival, and never the guesser's own",
    complete,
  )

  locked = after.games.all_changes(before.games, (code, _, _) => locks_match_guesses(after, code))
    and after.guesses.all_changes(
      before.guesses,
      ((code, _), _, _) => locks_match_guesses(after, code),
    )

  checks.guard_rule("a seat is locked exactly when its guesses are saved", locked)
}

// All of the above, for every row at once. state.stet proves that every change keeps this true.
pub spec fn is_valid(db: State) -> Bool {
  every code: Text {
    is_dealt_if_started(db, code)
      and locks_match_guesses(db, code)
      and (every seat: Int { guesses_are_complete(db, code, seat) })
      and if db.games.row(code) is some(saved) {
        host_has_first_seat(saved)
          and saved.players.all_distinct(it => it)
          and seats_nobody_removed(saved)
          and has_deadline_if_timed(saved)
      }
  }
}

pub proof fn new_state_is_valid() { claim is_valid(State {}) }

fn host_has_first_seat(saved: Game) -> Bool { saved.players[0] == :person(saved.host_id) }

fn are_distinct(players: List<Player>) -> Bool {
  claim result == players.all_distinct(it => it)

  every later in 0..players.size {
    every earlier in 0..later { players[earlier] != players[later] }
  }
}

fn seats_nobody_removed(saved: Game) -> Bool {
  not saved.players.any(player => player is :person(id) and saved.removed.has(id))
}

fn has_deadline_if_timed(saved: Game) -> Bool {
  (saved.deadline is not none) == (saved.pace is not :no_clock and saved.first_seat is not none)
}

// A deal that belonged to another game couldn't be read by this one's players.
fn is_dealt_if_started(db: State, code: Str) -> Bool {
  is_started = db.games.get(code)?.first_seat is not none
  if db.deals.get(code) is some(deal) { is_started and deal.owner == code } else { not is_started }
}

// This is true if the seat hasn't guessed yet.
pub fn guesses_are_complete(db: State, code: Str, seat: Int) -> Bool {
  stored = db.guesses.get((code, seat)) else return true
  (some(saved), some(deal)) = (db.games.get(code), db.deals.get(code)) else return false
  reader = private_rows.read_as(code)
  (some(guesses), some(dealt)) = (stored.read(reader), deal.read(reader)) else return false
  0 <= seat < saved.players.size
    and names_each_rival(guesses.rulers, saved.players.size, seat, dealt.rulers[seat])
}

fn names_each_rival(guesses: [Ruler?], player_count: Int, seat: Int, own: Ruler) -> Bool {
  guesses.size == player_count
    and every other, guess in guesses { (guess is none) == (other == seat) and guess != own }
}

fn locks_match_guesses(db: State, code: Str) -> Bool {
  saved = db.games.get(code) else return true
  every seat in 0..max_players { saved.locked.has(seat) == db.guesses.has((code, seat)) }
}
