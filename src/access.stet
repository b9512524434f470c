// Who may see and do what. Queries and mutations get their rows from these functions, and don't
// test the user themselves.
import calls
import server/backend { User }
import server/private_rows { Reader }
import ../share/limits { Seat, max_players }
import ./game { Game, Stage }
import ./secrets { Hand }
import ./state { State }

// Anyone who has a game's code may watch it.
pub fn game_to_watch(db: State, code: Str) -> Game {
  db.games.get(code) else fail calls.not_found("There's no game with that code.")
}

// The games in which the user has a seat, each with its code.
pub fn games_of(db: State, user: User) -> List<(Text, Game)> {
  db.games.all_with_key(it => it.player, user.id).to_list()
}

// The game that follows this one and its code, while it's still gathering. That code is an
// invitation, so only this game's players get it.
pub fn open_rematch(db: State, user: User, code: Str) -> (Text, Game)? {
  if (try db.games.get(code)).seat_of(user.id) is none { return none }
  next_code = try db.rematches.get(code)
  next = try db.games.get(next_code)
  if next.stage() is :gathering { (next_code, next) } else { none }
}

// `arrange` is adding a computer player, removing a player or starting.
pub type Action = join | leave | arrange | push | guess | resign | play_again

// Returns the game if the user may do `action` to it now. Otherwise the page shows why they may
// not.
pub fn game_for(db: State, user: User, code: Str, action: Action) -> Game {
  saved = game_to_watch(db, code)
  if refusal(saved, user, action) is some(reason) { fail calls.forbidden(reason) }
  saved
}

// The same for a push by someone who has seen that many moves, which also has to be in time.
pub fn game_to_push(db: State, user: User, code: Str, moves_seen: Int, now: Moment) -> Game {
  saved = game_to_watch(db, code)
  if saved.seat_of(user.id) is some(seat) and not saved.forfeited.has(seat) {
    was_stood_in =
      saved.history().get(moves_seen) is some(move) and move.seat == seat and move.is_by_stand_in
    if was_stood_in or (saved.turn() == seat and saved.is_late(seat, now)) {
      fail calls.forbidden("Your time ran out, so that push is your stand-in's.")
    }
  }

  game_for(db, user, code, :push)
}

// The same for guesses, which have to be in time too.
pub fn game_to_guess(db: State, user: User, code: Str, now: Moment) -> Game {
  saved = game_to_watch(db, code)
  has_closed =
    saved.stage() is :guessing | :finished and saved.deadline is some(deadline) and now >= deadline
  if has_closed
      and saved.seat_of(user.id) is some(seat)
      and (saved.forfeited.has(seat) or not saved.locked.has(seat)) {
    fail calls.forbidden("The time for guesses ran out, and you've forfeited this game.")
  }

  game_for(db, user, code, :guess)
}

// The page offers just these.
pub fn allowed_actions(saved: Game, user: User) -> List<Action> {
  Action.all.filter(action => refusal(saved, user, action) is none)
}

type Role = host | player | onlooker

fn role_in(saved: Game, user: User) -> Role {
  if saved.seat_of(user.id) is none { return :onlooker }
  if saved.host_id == user.id { :host } else { :player }
}

pub fn is_removed(saved: Game, user: User) -> Bool { saved.removed.has(user.id) }

const has_forfeited = "You've forfeited this game."

fn refusal(saved: Game, user: User, action: Action) -> Str? {
  if action is :push | :guess | :resign
      and saved.seat_of(user.id) is some(seat)
      and saved.forfeited.has(seat) {
    return has_forfeited
  }

  if refusal_for_role(action, role_in(saved, user), saved.stage()) is some(reason) { return reason }
  if action is :join and is_removed(saved, user) {
    return "The host has removed you from this game."
  }

  if action is :join and saved.players.size == max_players { return "This game is full." }
  if action is :push and saved.turn() != saved.seat_of(user.id) { return "It isn't your turn." }
  if action is :guess | :resign
      and saved.seat_of(user.id) is some(seat)
      and saved.locked.has(seat) {
    return "Your guesses are already locked."
  }

  none
}

// The first row that matches wins.
table refusal_for_role(action: Action, role: Role, stage: Stage) -> Str? {
  _                  | _                | :called_off            => "This game has been called off."
  :join              | :host or :player | _                      => "You're already in this game."
  :join              | :onlooker        | :gathering             => none
  :join              | :onlooker        | _                      => "This game has already started."
  _                  | :onlooker        | _                      => "You aren't playing in this game."
  :leave             | :host            | :gathering             => "The host can't leave, but can call the game off."
  :leave             | :player          | :gathering             => none
  :arrange           | :player          | _                      => "Only the host can do that."
  :arrange           | :host            | :gathering             => none
  :leave or :arrange | _                | _                      => "This game has already started."
  :push or :resign   | _                | :gathering             => "This game hasn't started yet."
  :push              | _                | :shaping               => none
  :push              | _                | _                      => "All eight rounds have been played."
  :guess             | _                | :gathering or :shaping => "Guessing begins after the eighth round."
  :guess             | _                | :guessing              => none
  :guess             | _                | _                      => "Your guesses are already locked."
  :resign            | _                | :finished              => "This game is already over."
  :resign            | _                | _                      => none
  :play_again        | _                | :finished              => none
  :play_again        | _                | _                      => "This game isn't finished yet."
}

pub fn game_to_call_off(db: State, user: User, code: Str, now: Moment) -> Game {
  saved = game_to_watch(db, code)
  if call_off_refusal(saved, user, now) is some(reason) { fail calls.forbidden(reason) }
  saved
}

pub fn call_off_refusal(saved: Game, user: User, now: Moment) -> Str? {
  if saved.is_over() { return "This game is already over." }
  seat = saved.seat_of(user.id) else return "You aren't playing in this game."
  if saved.forfeited.has(seat) or saved.is_forfeit_due(seat, now) { return has_forfeited }
  (is_host, has_stalled) = (role_in(saved, user) is :host, now >= saved.stalls_at())
  if saved.stage() is :gathering {
    if is_host or has_stalled { return none }
    return "Only the host can call a game off, until nothing has happened in it for a day."
  }

  if is_host and not saved.has_guests() { return none }
  if saved.pace is not :no_clock {
    return "A game with a clock can't be called off once it has started."
  }

  if saved.waits_for(seat) {
    return "You can't call a game off while it's waiting for you."
  }

  if has_stalled { return none }
  "A game that has started can't be called off until nothing has happened in it for a day."
}

// ## Secrets

// An onlooker has no hand, and nor does anyone before the start. Its guesses are empty until
// they're locked.
pub fn own_hand(db: State, user: User, code: Str) -> Hand? {
  spec own_seat = db.games.row(code)?.players.find(:person(user.id))
  claim result == if own_seat is some(at) { db.saved_hand(code, at) } else { none }

  seat = try (try db.games.get(code)).seat_of(user.id)
  hand_at(db, private_rows.read_as(code), seat)
}

// Every seat's hand, once all guesses are locked.
pub fn revealed_hands(db: State, code: Str) -> List<Hand>? {
  claim if result is not none {
    db.games.row(code) is some(stored)
      and not stored.is_called_off
      and every seat in 0..stored.players.size { stored.locked.has(seat) }
  }

  claim (result is not none) == (db.games.row(code)?.stage() == some(:finished))
  claim if result is some(hands) {
    db.games.row(code)?.players.size == hands.size
      and every seat, hand in hands { db.saved_hand(code, seat) == hand }
  }

  saved = try db.games.get(code)
  if saved.stage() is not :finished { return none }
  reader = private_rows.read_as(code)
  saved.seats()
    .map(seat => hand_at(db, reader, seat) else panic("the game was dealt as it started"))
}

// The reader's owner is the game's code.
pub fn hand_at(db: State, reader: Reader, seat: Seat) -> Hand? {
  deal = try db.deals.get(reader.owner)
  ruler = (try deal.read(reader)).rulers[seat]
  locked = db.guesses.get((reader.owner, seat)) else return Hand { ruler, guesses: [] }
  Hand { ruler, guesses: (try locked.read(reader)).rulers }
}
