// The list of a person's own games.
import server/backend { User }
import ./access
import ./state { State }

pub data ListedGame { key code: Text, changed_at: Moment }

// The game in which something happened last comes first.
export query mine(user: User, db: State) -> List<ListedGame> {
  listed = access.games_of(db, user)
    .map((code, saved) => ListedGame { code, changed_at: saved.changed_at })
  listed.sorted_by(it => it.changed_at).reversed()
}
