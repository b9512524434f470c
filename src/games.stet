// The list of a person's own games.
import server/backend { User }
import ../share/coast { Coast }
import ../share/game_stages { Stage }
import ../share/rulers { Ruler }
import ../share/shores { Shore }
import ./access
import ./board
import ./game { Game }
import ./scoring { Standing }
import ./state { State }

pub data Outcome { is_winner: Bool, points: Int, right_guesses: Int }

pub data ListedGame {
  key code: Text,
  shore: Shore,
  coast: Coast,
  stage: Stage,
  round: Int,
  rivals: List<Text>,
  waits_for_me: Bool,
  my_deadline: Moment?,
  have_forfeited: Bool,
  my_ruler: Ruler?,   // Only a game that's under way has one.
  outcome: Outcome?,  // Only a finished game has one.
  changed_at: Moment,
}

// The game in which something happened last comes first. One that was called off before it started
// isn't worth listing.
export query mine(user: User, db: State) -> List<ListedGame> {
  claim if succeeds {
    every shown in result { is_own_game(shown, db, user.id) }
  }

  access.games_of(db, user)
    .filter(((_, saved)) => not saved.is_called_off or saved.first_seat is not none)
    .map(((code, saved)) => listed(db, user, code, saved))
    .sorted_by(it => it.changed_at)
    .reversed()
}

pub fn listed(db: State, user: User, code: Str, saved: Game) -> ListedGame {
  claim if db.games.row(code) == saved { is_own_game(result, db, user.id) }

  seat = saved.seat_of(user.id) else panic("the index finds only their own games")
  rivals = saved.seats().filter(other => other != seat)
  seat_names = board.names_in(saved, db.names)
  ListedGame {
    code,
    shore: saved.shore,
    coast: saved.coast,
    stage: saved.stage(),
    round: saved.round(),
    rivals: rivals.map(rival => seat_names[rival]),
    waits_for_me: saved.waits_for_person(seat),
    my_deadline: saved.deadline_for(seat),
    have_forfeited: saved.forfeited.has(seat),
    my_ruler: if saved.stage().is_under_way {
      access.own_hand(db, user, code)?.ruler
    } else {
      none
    },
    outcome: board.standings(db, code, saved).get(seat).map(standing => outcome_of(standing)),
    changed_at: saved.changed_at,
  }
}

fn outcome_of(standing: Standing) -> Outcome {
  Outcome {
    is_winner: standing.is_winner,
    points: standing.score.total,
    right_guesses: standing.score.right_guesses,
  }
}

// The user has a seat in this game, and its coast, ruler and outcome are the ones that its screen
// gives that seat.
spec fn is_own_game(shown: ListedGame, db: State, user_id: Text) -> Bool {
  opaque
  saved = db.games.row(shown.code) else return false
  seat = saved.players.find(:person(user_id)) else return false
  standing = board.standings(db, shown.code, saved).get(seat)
  is_under_way = saved.first_seat is not none and not saved.is_over()
  shown.coast == saved.coast
    and shown.my_ruler == (if is_under_way { db.saved_hand(shown.code, seat)?.ruler } else { none })
    and shown.have_forfeited == saved.forfeited.has(seat)
    and shown.outcome?.is_winner == standing?.is_winner
    and shown.outcome?.points == standing?.score.total
    and shown.outcome?.right_guesses == standing?.score.right_guesses
}
