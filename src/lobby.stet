// Setting a game up.
import calls
import server/backend { After, Tx, User }
import ../share/codes
import ./game { Game }
import ./state { State }

// Returns the new game's code.
export mutation create(_user: User) -> After<NewGame, Text> {
  After(NewGame { code: random_code() })
}

data NewGame { code: Text }

NewGame is backend.Change {
  fn save(self, user: User, edit db: State, edit tx: Tx) -> Text {
    if db.games.has(@code) { fail calls.invalid("That didn't work. Please try again.") }
    db.games.insert(@code, Game(user.id, tx.now))
    @code
  }
}

fn random_code() -> Text {
  var code = ""
  for _ in 0..codes.code_size { code.push(codes.alphabet[Random.below(codes.alphabet.size)]) }
  code
}
