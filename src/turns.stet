// What a player does once the game has started.
import calls { Seen }
import server/backend { Tx, User }
import ../share/coast { Push }
import ../share/rulers { Ruler }
import ./access
import ./game { Game }
import ./invariants
import ./secrets { Guesses }
import ./state { State }

// The player passes how many moves they've seen. A screen that's a whole round behind would
// otherwise spend their turn on a coast that's no longer there.
export mutation push(
  user: User,
  edit db: State,
  edit tx: Tx,
  code: Text,
  moves: Seen<Int>,
  push: Push,
) {
  spec earlier = old db.games.row(code)
  claim succeeds
    == (earlier is some(was)
      and was.moves.size == moves.value
      and may_push(was, user.id, push)
      and is_in_time(was, tx.now))
  claim if succeeds {
    earlier is some(was) and db.games.row(code)?.moves == was.moves + [push]
  }

  saved = access.game_for(db, user, code, :push, tx.now, moves_seen: moves.value)
  moves.check_unchanged(
    saved.moves.size,
    "The coast has changed since you saw it. Take another look.",
  )
  if saved.push_refusal(push) is some(reason) { fail calls.invalid(reason) }
  db.save_game(code, saved.after_push(push, tx.now), tx.now)
}

// `rulers` has a guess for each seat, and none for the player's own.
export mutation lock_guesses(
  user: User,
  edit db: State,
  edit tx: Tx,
  code: Text,
  rulers: List<Ruler?>,
) {
  spec own_seat = old db.games.row(code)?.players.find(:person(user.id))
  claim if invariants.is_valid(old db) {
    succeeds == (own_seat is some(at) and may_guess(old db, code, at, rulers, tx.now))
  }

  claim if succeeds and invariants.is_valid(old db) {
    own_seat is some(at) and db.saved_hand(code, at)?.guesses == rulers
  }

  saved = access.game_for(db, user, code, :guess, tx.now)
  seat = saved.seat_of(user.id) else panic("only a player may guess")
  is_complete = rulers.size == saved.players.size
    and saved.seats().all(other => (rulers[other] is none) == (other == seat))
  if not is_complete {
    fail calls.invalid("Guess one ruler for each of your rivals.")
  }

  if rulers.has(access.own_hand(db, user, code)?.ruler) {
    fail calls.invalid("You hold that ruler yourself, so none of your rivals can.")
  }

  prove every other, guess in rulers { (guess is none) == (other == seat) }
  db.lock_guesses(code, saved, seat, Guesses { rulers }, tx.now)
}

export mutation resign(user: User, edit db: State, edit tx: Tx, code: Text) {
  spec earlier = old db.games.row(code)
  spec own_seat = earlier?.players.find(:person(user.id))
  claim succeeds == (earlier is some(was) and own_seat is some(at) and may_resign(was, at))
  claim if succeeds {
    earlier is some(was)
      and own_seat is some(at)
      and db.games.row(code)?.forfeited == was.forfeited + [at]
  }

  saved = access.game_for(db, user, code, :resign, tx.now)
  seat = saved.seat_of(user.id) else panic("only a player may resign")
  db.save_game(code, saved.after_forfeits([seat]), tx.now)
}

// ## What has to be accepted
// The saved rules would all hold on a server that refused everything.

spec fn may_push(saved: Game, user_id: Text, push: Push) -> Bool {
  first_seat = saved.first_seat else return false
  (made, size) = (saved.moves.size, saved.players.size)
  to = saved.coast[push.point] + if push.direction is :seaward { 1 } else { -1 }
  undoes = saved.moves.last() is some(last)
    and last.point == push.point
    and last.direction != push.direction
  not saved.is_called_off
    and made < 8 * size
    and saved.players.find(:person(user_id)) == (first_seat + made) % size
    and not saved.forfeited.has((first_seat + made) % size)
    and 1 <= to <= 7
    and not undoes
}

spec fn may_guess(db: State, code: Text, seat: Int, rulers: [Ruler?], now: Moment) -> Bool {
  (some(saved), some(hand)) = (db.games.row(code), db.saved_hand(code, seat)) else return false
  not saved.is_called_off
    and saved.moves.size == 8 * saved.players.size
    and not saved.locked.has(seat)
    and not saved.forfeited.has(seat)
    and is_in_time(saved, now)
    and rulers.size == saved.players.size
    and every other, guess in rulers { (guess is none) == (other == seat) and guess != hand.ruler }
}

spec fn may_resign(saved: Game, seat: Int) -> Bool {
  saved.first_seat is not none
    and not saved.is_called_off
    and not saved.locked.has(seat)
    and not saved.forfeited.has(seat)
}

spec fn is_in_time(saved: Game, now: Moment) -> Bool {
  if saved.deadline is some(deadline) { now < deadline }
}
