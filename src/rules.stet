// The rules that `State.rules` holds every change to. Each is tested as a change is saved, and
// `proved require` has the prover show that no mutation or job can break it.
import server/saved_state
import ./game { Game }
import ./game_rules
import ./state { State }

pub fn for_gathering(before: State, after: State, edit tx: saved_state.Tx) {
  has_host = after.games.all_changes(before.games, (_, was, is_now) => match (was, is_now) {
    (none, some(created)) => game_rules.begins_with_its_host(created, tx.user_id)
    (some(earlier), some(later)) => game_rules.keeps_its_setup(earlier, later)
    (_, none) => false
  })

  kept_has_host = tx.keeps_rule(
    "a game begins with nobody but its host, and keeps its host, shore and pace",
    has_host,
  )
  proved require kept_has_host

  // Games are never deleted, and every other row is a game's or an account's.
  within_limit = after.games.all_changes(before.games, (_, was, _) => {
    was is not none or after.hosted_today(tx.user_id, tx.now) <= 200
  })

  kept_within_limit = tx.keeps_rule("nobody creates over 200 games in a day", within_limit)
  proved require kept_within_limit

  by_consent =
    all_edits(before, after, (a, b) => game_rules.seats_change_by_consent(a, b, tx.user_id))
  kept_by_consent = tx.keeps_rule("seats change only before the start, and by consent", by_consent)
  proved require kept_by_consent

  // An invariant then keeps them out.
  on_record = all_edits(before, after, (a, b) => game_rules.records_removals(a, b, tx.user_id))
  kept_on_record = tx.keeps_rule("a game remembers exactly whom its host removed", on_record)
  proved require kept_on_record

  host_starts = all_edits(before, after, (a, b) => game_rules.is_started_by_host(a, b, tx.user_id))
  kept_host_starts = tx.keeps_rule("only the host starts a game", host_starts)
  proved require kept_host_starts
}

pub fn for_moves(before: State, after: State, edit tx: saved_state.Tx) {
  one_push = all_edits(before, after, game_rules.coast_changes_by_one_push)
  kept_one_push = tx.keeps_rule("the coast changes only by one recorded push at a time", one_push)
  proved require kept_one_push

  in_turn =
    all_edits(before, after, (a, b) => game_rules.is_moved_in_turn(a, b, tx.user_id, tx.now))
  kept_in_turn = tx.keeps_rule("only the player whose turn it is can move", in_turn)
  proved require kept_in_turn

  no_undoing = all_edits(before, after, game_rules.leaves_previous_move)
  kept_no_undoing = tx.keeps_rule("nobody undoes the previous move", no_undoing)
  proved require kept_no_undoing
}

pub fn for_absences(before: State, after: State, edit tx: saved_state.Tx) {
  on_time = all_edits(before, after, (a, b) => game_rules.keeps_time(a, b, tx.now))
  kept_on_time =
    tx.keeps_rule("only the start or a push sets a deadline, by the game's pace", on_time)
  proved require kept_on_time

  marked = all_edits(before, after, (a, b) => game_rules.marks_stand_ins(a, b, tx.now))
  kept_marked = tx.keeps_rule("a move is marked exactly when a stand-in made it", marked)
  proved require kept_marked

  fair_forfeit =
    all_edits(before, after, (a, b) => game_rules.forfeits_fairly(a, b, tx.user_id, tx.now))
  kept_fair_forfeit =
    tx.keeps_rule("a person forfeits just as the rules say, and for good", fair_forfeit)
  proved require kept_fair_forfeit
}

pub fn for_secrets(before: State, after: State, edit tx: saved_state.Tx) {
  dealt_once = after.deals.all_old_rows(before.deals, _ => false)
  kept_dealt_once = tx.keeps_rule("everyone keeps the ruler that they were dealt", dealt_once)
  proved require kept_dealt_once

  own_guesses = after.guesses.all_changes(before.guesses, ((code, seat), earlier, _) => {
    earlier is none
      and before.games.get(code) is some(saved)
      and game_rules.may_lock(saved, seat, tx.user_id, tx.now)
  })

  kept_own_guesses =
    tx.keeps_rule("a player saves their own guesses, once, after the last round", own_guesses)
  proved require kept_own_guesses

  own_lock = after.games.all_changes(before.games, (code, was, is_now) => {
    (some(earlier), some(later)) = (was, is_now) else return true
    game_rules.locks_only_with_guesses(
      earlier,
      later,
      tx.user_id,
      tx.now,
      seat => after.guesses.has((code, seat)),
    )
  })

  kept_own_lock =
    tx.keeps_rule("a seat is locked only by its player's guesses, and stays locked", own_lock)
  proved require kept_own_lock
}

pub fn for_ending(before: State, after: State, edit tx: saved_state.Tx) {
  true_time = after.games.all_changes(before.games, (_, was, is_now) => {
    later = is_now else return true
    game_rules.is_stamped_truly(was, later, tx.now)
  })

  kept_true_time = tx.keeps_rule("a game's time is when something last happened in it", true_time)
  proved require kept_true_time

  fair_end =
    all_edits(before, after, (a, b) => game_rules.is_called_off_fairly(a, b, tx.user_id, tx.now))
  kept_fair_end = tx.keeps_rule("a game is only called off by a player who may", fair_end)
  proved require kept_fair_end

  stays_over = all_edits(before, after, game_rules.stays_over)
  kept_stays_over = tx.keeps_rule("a game that's over never changes", stays_over)
  proved require kept_stays_over
}

pub fn for_rematches(before: State, after: State, edit tx: saved_state.Tx) {
  by_a_player = after.rematches.all_changes(before.rematches, (code, _, _) => {
    before.games.get(code) is some(saved) and saved.players.has(:person(tx.user_id))
  })

  kept_by_a_player = tx.keeps_rule("only a game's players say which game follows it", by_a_player)
  proved require kept_by_a_player

  made_for_it = after.rematches.all_changes(before.rematches, (code, _, is_now) => {
    next = is_now else return false
    (some(finished), some(created)) =
      (before.games.get(code), after.games.get(next)) else return false
    not before.games.has(next)
      and game_rules.is_rematch_of(finished, created, tx.user_id)
      and after.rematches.all_changes(
        before.rematches,
        (other, _, named) => other == code or named != next,
      )
  })

  kept_made_for_it =
    tx.keeps_rule("a rematch is a new game, created to follow that finished one", made_for_it)
  proved require kept_made_for_it

  stays_open = after.rematches.all_old_rows(before.rematches, next => {
    before.games.get(next)?.stage() != some(:gathering)
  })

  kept_stays_open = tx.keeps_rule("a rematch isn't replaced while it's gathering", stays_open)
  proved require kept_stays_open
}

// Tests each game that was edited, as it was before and as it is after.
fn all_edits(before: State, after: State, holds: fn(Game, Game) -> Bool) -> Bool {
  after.games.all_changes(before.games, (_, was, is_now) => match (was, is_now) {
    (some(earlier), some(later)) => holds(earlier, later)
    else => true
  })
}
