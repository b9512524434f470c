// One game, as it's saved. Everything here may be shown to anyone who has the game's code.
import ../share/limits { Seat, max_players }
import ../share/shores { Shore }

pub table Bot | title: Str {
  gull        | "Gull"
  puffin      | "Puffin"
  heron       | "Heron"
}

pub type Player = person(id: Text) | computer(Bot)

pub type Stage = gathering | shaping | called_off

pub data Game {
  host_id: Text,
  shore: Shore,
  players: List<Player>,     // by seat
  first_seat: Seat? = none,  // This is drawn when the game starts.
  is_called_off: Bool = false,
  changed_at: Moment,
} where 1 <= players.size <= max_players

pub fn Game.new(host_id: Str, shore: Shore, now: Moment) -> Game {
  Game { host_id, shore, players: [:person(host_id)], changed_at: now }
}

pub fn Game.stage(self) -> Stage {
  if @is_called_off { return :called_off }
  if @first_seat is none { :gathering } else { :shaping }
}

pub fn Game.is_over(self) -> Bool { @stage() is :called_off }

pub fn Game.seat_of(self, user_id: Str) -> Seat? {
  claim if result is some(seat) { @players.get(seat) == some(:person(user_id)) }

  Seat.of(try @players.find(:person(user_id)))
}

pub fn Game.with_player(self, player: Player) -> Game {
  Game { ..self, players: @players + [player] }
}

pub fn Game.without_player(self, player: Player) -> Game {
  Game { ..self, players: @players.filter(other => other != player) }
}

// From this time on, any player may call the game off, since someone seems to have left for good.
pub fn Game.stalls_at(self) -> Moment { @changed_at + 24h }
