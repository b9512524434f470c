// Who may see and do what. Queries and mutations get their rows from these functions, and don't
// test the user themselves.
import calls
import server/backend { User }
import server/private_rows { Reader }
import ../share/game_stages { Stage }
import ../share/limits { Seat }
import ./game { Game }
import ./secrets { Hand }
import ./state { State }

// Anyone who has a game's code may watch it.
pub fn game_to_watch(db: State, code: Str) -> Game {
  db.games.get(code) else fail calls.not_found("There's no game with that code.")
}

// The games in which the user has a seat, each with its code.
pub fn games_of(db: State, user: User) -> List<(Text, Game)> {
  db.games.all_with_key(it => it.player, user.id).to_list()
}

// The game that follows this one and its code, while it's still gathering. That code is an
// invitation, so only this game's players get it.
pub fn open_rematch(db: State, user: User, code: Str) -> (Text, Game)? {
  if (try db.games.get(code)).seat_of(user.id) is none { return none }
  next_code = try db.rematches.get(code)
  next = try db.games.get(next_code)
  if next.stage() is :gathering { (next_code, next) } else { none }
}

pub fn is_removed(saved: Game, user: User) -> Bool { saved.removed.has(user.id) }

// ## Refusals
// An onlooker can only join. Apart from that, all of an action's refusals are in one function or
// table, and the first that applies is the one that's given.

// `arrange` is adding a computer player, removing a player or starting.
pub type Action = join | leave | arrange | push | guess | resign | play_again

// Returns the game if the user may do `action` to it now. Otherwise the page shows why they may
// not. A push also says how many moves its sender had seen.
pub fn game_for(
  db: State,
  user: User,
  code: Str,
  action: Action,
  now: Moment,
  moves_seen: Int? = none,
) -> Game {
  saved = game_to_watch(db, code)
  if refusal(saved, user, action, now, moves_seen) is some(reason) { fail calls.forbidden(reason) }
  saved
}

// The page offers these, and calling off, which it asks about separately since that goes by the
// time. These don't, so a push or guesses are offered until a job has acted on the deadline.
pub fn allowed_actions(saved: Game, user: User) -> List<Action> {
  Action.all.filter(action => refusal(saved, user, action, none, none) is none)
}

const called_off = "This game has been called off."
const already_over = "This game is already over."
const already_started = "This game has already started."
const not_started = "This game hasn't started yet."
const not_playing = "You aren't playing in this game."
const already_locked = "Your guesses are already locked."
const has_forfeited = "You've forfeited this game."

// If `now` is none, the clock is left out.
fn refusal(saved: Game, user: User, action: Action, now: Moment?, moves_seen: Int?) -> Str? {
  is_host = saved.host_id == user.id
  match (action, saved.seat_of(user.id)) {
    (:join, seat) => refusal_to_join(saved, user, seat)
    (_, none) => if saved.is_called_off { called_off } else { not_playing }
    (:leave, some(_)) => refusal_to_leave(saved.stage(), is_host)
    (:arrange, some(_)) => refusal_to_arrange(saved.stage(), is_host)
    (:push, some(seat)) => refusal_to_push(saved, seat, now, moves_seen)
    (:guess, some(seat)) => refusal_to_guess(saved, seat, now)
    (:resign, some(seat)) => refusal_to_resign(saved, seat)
    (:play_again, some(_)) => refusal_to_play_again(saved.stage())
  }
}

fn refusal_to_join(saved: Game, user: User, seat: Seat?) -> Str? {
  if saved.is_called_off { return called_off }
  if seat is not none { return "You're already in this game." }
  if saved.stage() is not :gathering { return already_started }
  if is_removed(saved, user) { return "The host has removed you from this game." }
  saved.seating_refusal()
}

table refusal_to_leave(stage: Stage, is_host: Bool) -> Str? {
  :called_off | _     => called_off
  :gathering  | true  => "The host can't leave, but can call the game off."
  :gathering  | false => none
  _           | _     => already_started
}

table refusal_to_arrange(stage: Stage, is_host: Bool) -> Str? {
  :called_off | _     => called_off
  _           | false => "Only the host can do that."
  :gathering  | true  => none
  _           | true  => already_started
}

fn refusal_to_push(saved: Game, seat: Seat, now: Moment?, moves_seen: Int?) -> Str? {
  if saved.forfeited.has(seat) { return has_forfeited }
  is_late = now is some(time) and saved.turn() == seat and saved.is_late(seat, time)
  was_stood_in = moves_seen is some(number)
    and saved.history().get(number) is some(move)
    and move.seat == seat
    and move.is_by_stand_in
  if is_late or was_stood_in { return "Your time ran out, so that push is your stand-in's." }

  match saved.stage() {
    :called_off => called_off
    :gathering => not_started
    :shaping => if saved.turn() == seat { none } else { "It isn't your turn." }
    :guessing | :finished => "All eight rounds have been played."
  }
}

fn refusal_to_guess(saved: Game, seat: Seat, now: Moment?) -> Str? {
  (is_forfeited, is_locked) = (saved.forfeited.has(seat), saved.locked.has(seat))
  has_closed = saved.stage() is :guessing | :finished
    and (now, saved.deadline) is (some(time), some(deadline))
    and time >= deadline
  if has_closed and (is_forfeited or not is_locked) {
    return "The time for guesses ran out, and you've forfeited this game."
  }

  if is_forfeited { return has_forfeited }
  match saved.stage() {
    :called_off => called_off
    :gathering | :shaping => "Guessing begins after the eighth round."
    :guessing => if is_locked { already_locked } else { none }
    :finished => already_locked
  }
}

fn refusal_to_resign(saved: Game, seat: Seat) -> Str? {
  if saved.forfeited.has(seat) { return has_forfeited }
  match saved.stage() {
    :called_off => called_off
    :gathering => not_started
    :shaping | :guessing => if saved.locked.has(seat) { already_locked } else { none }
    :finished => already_over
  }
}

table refusal_to_play_again(stage: Stage) -> Str? {
  :called_off => called_off
  :finished   => none
  else        => "This game isn't finished yet."
}

pub fn game_to_call_off(db: State, user: User, code: Str, now: Moment) -> Game {
  saved = game_to_watch(db, code)
  if refusal_to_call_off(saved, user, now) is some(reason) { fail calls.forbidden(reason) }
  saved
}

pub fn refusal_to_call_off(saved: Game, user: User, now: Moment) -> Str? {
  if saved.is_over() { return already_over }
  seat = saved.seat_of(user.id) else return not_playing
  if saved.forfeited.has(seat) or saved.is_forfeit_due(seat, now) { return has_forfeited }
  (is_host, is_quiet) = (saved.host_id == user.id, now >= saved.quiet_day_ends_at())
  if saved.stage() is :gathering {
    if is_host or is_quiet { return none }
    return "Only the host can call a game off, until nothing has happened in it for a day."
  }

  if is_host and not saved.has_guests() { return none }
  if saved.pace is not :no_clock {
    return "A game with a clock can't be called off once it has started."
  }

  if saved.waits_for(seat) {
    return "You can't call a game off while it's waiting for you."
  }

  if is_quiet { return none }
  "A game that has started can't be called off until nothing has happened in it for a day."
}

// ## Secrets

// An onlooker has no hand, and nor does anyone before the start. Its guesses are empty until
// they're locked.
pub fn own_hand(db: State, user: User, code: Str) -> Hand? {
  spec own_seat = db.games.row(code)?.players.find(:person(user.id))
  claim result == if own_seat is some(at) { db.saved_hand(code, at) } else { none }

  seat = try (try db.games.get(code)).seat_of(user.id)
  hand_at(db, private_rows.read_as(code), seat)
}

// Every seat's hand, once all guesses are locked.
pub fn revealed_hands(db: State, code: Str) -> List<Hand>? {
  claim if result is not none {
    db.games.row(code) is some(stored)
      and not stored.is_called_off
      and every seat in 0..stored.players.size { stored.locked.has(seat) }
  }

  claim (result is not none) == (db.games.row(code)?.stage() == some(:finished))
  claim if result is some(hands) {
    db.games.row(code)?.players.size == hands.size
      and every seat, hand in hands { db.saved_hand(code, seat) == hand }
  }

  saved = try db.games.get(code)
  if saved.stage() is not :finished { return none }
  reader = private_rows.read_as(code)
  saved.seats()
    .map(seat => hand_at(db, reader, seat) else panic("the game was dealt as it started"))
}

// The reader's owner is the game's code.
pub fn hand_at(db: State, reader: Reader, seat: Seat) -> Hand? {
  deal = try db.deals.get(reader.owner)
  ruler = (try deal.read(reader)).rulers[seat]
  locked = db.guesses.get((reader.owner, seat)) else return Hand { ruler, guesses: [] }
  Hand { ruler, guesses: (try locked.read(reader)).rulers }
}
