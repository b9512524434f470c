// One game, as a player or an onlooker is shown it.
import server/backend { Now, User }
import ../share/coast { Coast }
import ../share/game_stages { Stage }
import ../share/history { Move }
import ../share/limits { Seat }
import ../share/paces { Pace }
import ../share/shores { Shore }
import ./access { Action }
import ./account
import ./game { Game, Player }
import ./names
import ./scoring { Standing }
import ./secrets { Hand }
import ./state { Names, State }

pub data Sitter { player: Player, name: Text, is_host: Bool, has_locked: Bool, has_forfeited: Bool }

pub data Board {
  code: Text,
  stage: Stage,
  shore: Shore,
  pace: Pace,
  seats: List<Sitter>,
  coast: Coast,
  moves: List<Move>,
  round: Int,
  turn: Seat?,
  deadline: Moment?,  // while anyone's clock is running
  my_seat: Seat?,     // An onlooker has none.
  my_hand: Hand?,
  am_removed: Bool,
  standings: List<Standing>,  // by seat
  actions: List<Action>,
  rematch_host: Text?,  // the name of whoever has asked to play again
}

export query show(user: User, db: State, code: Text) -> Board {
  claim succeeds == db.games.has(code)
  claim if succeeds { are_right_standings(result.standings, db, code) }
  claim if succeeds { db.games.row(code)?.coast == result.coast }
  spec own_seat = db.games.row(code)?.players.find(:person(user.id))
  claim if succeeds {
    result.my_hand == if own_seat is some(at) { db.saved_hand(code, at) } else { none }
  }

  claim if succeeds { names.are_told_apart(result.seats.map(it => it.name)) }

  saved = access.game_to_watch(db, code)
  seat_names = names_in(saved, db.names)
  Board {
    code,
    stage: saved.stage(),
    shore: saved.shore,
    pace: saved.pace,
    seats: sitters(saved, seat_names),
    coast: saved.coast,
    moves: saved.history(),
    round: saved.round(),
    turn: saved.turn(),
    deadline: saved.running_deadline(),
    my_seat: saved.seat_of(user.id),
    my_hand: access.own_hand(db, user, code),
    am_removed: access.is_removed(saved, user),
    standings: standings(db, code, saved),
    actions: access.allowed_actions(saved, user),
    rematch_host: access.open_rematch(db, user, code).map(((_, next)) => {
      seat_names[saved.seat_of(next.host_id) else panic("only a player hosts the next game")]
    }),
  }
}

// This is apart from `show` because a query that takes the time is run every few seconds.
export query may_call_off(user: User, db: State, now: Now, code: Text) -> Bool {
  access.refusal_to_call_off(access.game_to_watch(db, code), user, now) is none
}

// A countdown goes by this, since the device's own clock may be wrong.
export query server_time(_user: User, now: Now) -> Moment { now }

// This is empty until the game is finished.
pub fn standings(db: State, code: Str, saved: Game) -> List<Standing> {
  claim if db.games.row(code) == saved { are_right_standings(result, db, code) }

  scoring.standings(saved.coast, access.revealed_hands(db, code) else [], saved.forfeited)
}

// A finished game is scored on its last coast, with the rulers that were dealt and the guesses that
// were locked. No other game is scored.
pub spec fn are_right_standings(shown: [Standing], db: State, code: Text) -> Bool {
  saved = db.games.row(code) else return false
  if saved.stage() is not :finished { return shown.is_empty() }
  hands = shown.map(it => it.hand)
  shown.size == saved.players.size and every seat, standing in shown {
    db.saved_hand(code, seat) == standing.hand
      and standing.is_winner == scoring.wins(shown, saved.forfeited, seat)
      and if saved.forfeited.has(seat) {
        scoring.is_nothing(standing.score)
      } else {
        scoring.is_right_score(standing.score, saved.coast, hands, seat)
      }
  }
}

fn sitters(saved: Game, seat_names: [Text]) -> List<Sitter> {
  saved.seats().map(seat => Sitter {
    player: saved.players[seat],
    name: seat_names[seat],
    is_host: saved.players[seat] == :person(saved.host_id),
    has_locked: saved.locked.has(seat),
    has_forfeited: saved.forfeited.has(seat),
  })
}

// What the player in each seat is called.
pub fn names_in(saved: Game, user_names: Names) -> List<Text> {
  names.told_apart(saved.players.map(player => match player {
    :person(id) => account.name_of(user_names, id)
    :computer(bot) => Text(bot.title)
  }))
}
