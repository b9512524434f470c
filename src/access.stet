// Who may see and do what. Queries and mutations get their rows from these functions, and don't
// test the user themselves.
import server/backend { User }
import ./game { Game }
import ./state { State }

// The games in which the user has a seat, by code.
pub fn games_of(db: State, user: User) -> Map<Text, Game> {
  db.games.all_with_key(it => it.player, user.id).to_map()
}
