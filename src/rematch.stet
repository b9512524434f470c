// Playing again after a finished game.
import server/backend { After, Tx, User }
import ./access
import ./game { Game }
import ./lobby
import ./state { State }

// The first player to ask hosts the next game, and the others sit down in it. Returns its code.
export mutation play_again(_user: User, code: Text) -> After<Rematch, Text> {
  After(Rematch { code, new_code: lobby.random_code() })
}

pub data Rematch { code: Text, new_code: Text }

pub Rematch is backend.Change {
  fn save(self, user: User, edit db: State, edit tx: Tx) -> Text {
    // With the saved rules, this means that it only leads to a game that was created to follow this
    // one.
    claim if succeeds { db.rematches.row(@code) == result }

    finished = access.game_for(db, user, @code, :play_again, tx.now)
    if access.open_rematch(db, user, @code) is some((next_code, next)) {
      if access.allowed_actions(next, user).has(:join) {
        db.save_game(next_code, next.with_player(:person(user.id)), tx.now)
      }

      return next_code
    }

    hosted = Game(user.id, finished.shore, tx.now, pace: finished.pace)
    computers = finished.players.filter(player => player is :computer(_))
    lobby.add_game(edit db, @new_code, Game { ..hosted, players: hosted.players + computers })
    db.rematches.put(@code, @new_code)
    @new_code
  }
}
