// What can be worked out from the moves so far, which everyone sees.
import ./coast { Coast, Push }
import ./limits { Seat }
import ./rulers { Ruler }

pub data Move { seat: Seat, push: Push, is_by_stand_in: Bool = false }

pub fn coast_after(start: Coast, moves: [Move]) -> Coast {
  var shape: Coast = copy start
  for move in moves { shape = replayed(shape, move) }
  shape
}

// How much one player's moves have added to a ruler's wiggle, all told.
pub fn gain_by(start: Coast, moves: [Move], seat: Seat, ruler: Ruler) -> Int {
  var shape: Coast = copy start, total = 0
  for move in moves {
    if move.seat == seat { total += ruler.gain(shape, move.push) }
    shape = replayed(shape, move)
  }

  total
}

fn replayed(shape: Coast, move: Move) -> Coast {
  coast.pushed(shape, move.push) else panic("a move that was made stays on the chart")
}
