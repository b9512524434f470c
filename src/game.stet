// One game, as it's saved. Everything here may be shown to anyone who has the game's code.

pub type Player = person(id: Text) | computer

pub data Game {
  host_id: Text,
  players: List<Player>,  // A player's place in this list is their seat.
  changed_at: Moment,
}

pub fn Game.new(host_id: Str, now: Moment) -> Game {
  Game { host_id, players: [:person(host_id)], changed_at: now }
}
