// What a player does once the game has started.
import calls { Seen }
import server/backend { Tx, User }
import ../share/coast { Push }
import ./access
import ./state { State }

// The player passes how many moves they've seen. A screen that's a whole round behind would
// otherwise spend their turn on a coast that's no longer there.
export mutation push(
  user: User,
  edit db: State,
  edit tx: Tx,
  code: Text,
  moves: Seen<Int>,
  push: Push,
) {
  saved = access.game_for(db, user, code, :push)
  moves.check_unchanged(
    saved.moves.size,
    "The coast has changed since you saw it. Take another look.",
  )
  db.save_game(code, saved.after_push(push), tx.now)
}
