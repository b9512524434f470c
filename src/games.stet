// The list of a person's own games.
import server/backend { User }
import ../share/coast { Coast }
import ../share/limits { Seat }
import ../share/shores { Shore }
import ./access
import ./board
import ./game { Game, Stage }
import ./scoring { Standing }
import ./state { State }

pub data Outcome { is_winner: Bool, points: Int, right_guesses: Int }

pub data ListedGame {
  key code: Text,
  shore: Shore,
  coast: Coast,
  stage: Stage,
  round: Int,
  rivals: List<Text>,
  waits_for_me: Bool,
  outcome: Outcome?,  // Only a finished game has one.
  changed_at: Moment,
}

// The game in which something happened last comes first. One that was called off before it started
// isn't worth listing.
export query mine(user: User, db: State) -> List<ListedGame> {
  var games = List<ListedGame>()
  for code, saved in access.games_of(db, user) {
    if saved.is_called_off and saved.first_seat is none { continue }
    seat = saved.seat_of(user.id) else panic("the index finds only their own games")
    games.push(listed(db, code, saved, seat))
  }

  games.sorted_by(it => it.changed_at).reversed()
}

fn listed(db: State, code: Str, saved: Game, seat: Seat) -> ListedGame {
  rivals = saved.seats().filter(other => other != seat)
  ListedGame {
    code,
    shore: saved.shore,
    coast: saved.coast,
    stage: saved.stage(),
    round: saved.round(),
    rivals: rivals.map(rival => board.name_at(db.names, saved, rival)),
    waits_for_me: saved.waits_for(seat),
    outcome: board.standings(db, code, saved).get(seat).map(standing => outcome_of(standing)),
    changed_at: saved.changed_at,
  }
}

fn outcome_of(standing: Standing) -> Outcome {
  Outcome {
    is_winner: standing.is_winner,
    points: standing.score.total,
    right_guesses: standing.score.right_guesses,
  }
}
