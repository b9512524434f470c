// What a player does once the game has started.
import calls { Seen }
import server/backend { Tx, User }
import ../share/coast { Push }
import ../share/rulers { Ruler }
import ./access
import ./secrets { Guesses }
import ./state { State }

// The player passes how many moves they've seen. A screen that's a whole round behind would
// otherwise spend their turn on a coast that's no longer there.
export mutation push(
  user: User,
  edit db: State,
  edit tx: Tx,
  code: Text,
  moves: Seen<Int>,
  push: Push,
) {
  saved = access.game_for(db, user, code, :push)
  moves.check_unchanged(
    saved.moves.size,
    "The coast has changed since you saw it. Take another look.",
  )
  if saved.push_refusal(push) is some(reason) { fail calls.invalid(reason) }
  db.save_game(code, saved.after_push(push), tx.now)
}

// `rulers` has a guess for each seat, and none for the player's own.
export mutation lock_guesses(
  user: User,
  edit db: State,
  edit tx: Tx,
  code: Text,
  rulers: List<Ruler?>,
) {
  saved = access.game_for(db, user, code, :guess)
  seat = saved.seat_of(user.id) else panic("only a player may guess")
  is_complete = rulers.size == saved.players.size
    and saved.seats().all(other => (rulers[other] is none) == (other == seat))
  if not is_complete {
    fail calls.invalid("Guess one ruler for each of your rivals.")
  }

  if rulers.has(access.own_hand(db, user, code)?.ruler) {
    fail calls.invalid("You hold that ruler yourself, so none of your rivals can.")
  }

  prove every other, guess in rulers { (guess is none) == (other == seat) }
  db.lock_guesses(code, saved, seat, Guesses { rulers }, tx.now)
}
