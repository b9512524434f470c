// How large and how long a game is.

pub const min_players = 2
pub const max_players = 4  // Everyone needs a different ruler.
pub const rounds = 8

// A player's place at the table, counted in the order that they sat down.
pub type Seat = Int where 0 <= it < max_players
