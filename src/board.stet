// One game, as a player or an onlooker is shown it.
import server/backend { Now, User }
import ../share/limits { Seat }
import ../share/shores { Shore }
import ./access { Action }
import ./account
import ./game { Game, Player, Stage }
import ./state { State }

pub data Sitter { player: Player, name: Text, is_host: Bool }

pub data Board {
  code: Text,
  stage: Stage,
  shore: Shore,
  seats: List<Sitter>,
  my_seat: Seat?,  // An onlooker has none.
  actions: List<Action>,
}

export query show(user: User, db: State, code: Text) -> Board {
  saved = access.game_to_watch(db, code)
  Board {
    code,
    stage: saved.stage(),
    shore: saved.shore,
    seats: saved.players.map(player => sitter(db, saved, player)),
    my_seat: saved.seat_of(user.id),
    actions: access.allowed_actions(saved, user),
  }
}

// This is apart from `show` because a query that takes the time is run every few seconds.
export query may_call_off(user: User, db: State, now: Now, code: Text) -> Bool {
  access.call_off_refusal(access.game_to_watch(db, code), user, now) is none
}

fn sitter(db: State, saved: Game, player: Player) -> Sitter {
  Sitter { player, name: name_of(db, player), is_host: player == :person(saved.host_id) }
}

pub fn name_of(db: State, player: Player) -> Text {
  match player {
    :person(id) => account.name_of(db, id)
    :computer(bot) => bot.title
  }
}
