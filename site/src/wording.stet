// The sentences that say how a game stands.
import ../../share/coast
import ../../share/history { Move }
import ../../share/limits { Seat, rounds }
import ../../share/rulers { Place, Ruler }
import ../../src/board { Board }

pub fn headline(shown: Board) -> Text {
  match shown.stage {
    :gathering => "{host_name(shown)}'s game"
    :shaping if shown.turn is some(seat) and shown.seats[seat].has_forfeited =>
      "{stand_in(shown, seat)} is moving"
    :shaping if shown.turn == shown.my_seat => "Your turn"
    :shaping => "{shown.seats[shown.turn else 0].name}'s turn"
    :guessing if shown.actions.has(:guess) => "Whose ruler is which?"
    :guessing => "The coast is settled"
    :finished => verdict(shown)
    :called_off => "This game was called off"
  }
}

fn verdict(shown: Board) -> Text {
  var winners = List<Text>()
  for seat, standing in shown.standings {
    if not standing.is_winner { continue }
    if seat == shown.my_seat {
      winners.insert(0, "You")
    } else {
      winners.push(shown.seats[seat].name)
    }
  }

  if winners.is_empty() { return "Nobody wins" }
  if winners.size > 1 { return "{listed(winners)} share the win" }
  if shown.my_seat is some(seat) and shown.standings[seat].is_winner {
    "You win!"
  } else {
    "{winners[0]} wins"
  }
}

pub fn subtitle(shown: Board) -> Text {
  var parts: List<Text> = [shown.shore.title]
  if shown.pace is not :no_clock { parts.push(shown.pace.title) }
  if shown.stage is :shaping { parts.push("Round {shown.round} of {rounds}") }

  if shown.my_seat is none and shown.stage is not :gathering { parts.push("You're watching") }
  parts.join(" · ")
}

pub fn host_name(shown: Board) -> Text { shown.seats.first_where(it => it.is_host)?.name else "" }

pub fn last_move(shown: Board) -> Text {
  move = shown.moves.last() else return "Nobody has moved yet."
  "{described(shown, move)}."
}

pub fn described(shown: Board, move: Move) -> Text {
  mover = if move.is_by_stand_in { stand_in(shown, move.seat) } else { subject(shown, move.seat) }
  "{mover} pushed {coast.letter(move.push.point)} {move.push.direction.word}"
}

// What to call a player at the start of a sentence.
pub fn subject(shown: Board, seat: Seat) -> Text {
  if seat == shown.my_seat { "You" } else { shown.seats[seat].name }
}

fn stand_in(shown: Board, seat: Seat) -> Text {
  if seat == shown.my_seat { "Your stand-in" } else { "{shown.seats[seat].name}'s stand-in" }
}

// As in "joint 2nd of 4".
pub fn place(found: Place) -> Text {
  ordinal = ["1st", "2nd", "3rd", "4th"][found.number - 1]
  "{if found.is_joint { "joint " } else { "" }}{ordinal} of {Ruler.all.size}"
}

// Joins names as in "Ann, Bo and Cy".
pub fn listed(names: [Text]) -> Text {
  if names.size <= 1 { return names.join("") }
  "{names[..names.size - 1].join(", ")} and {names[names.size - 1]}"
}
