// How a computer player chooses. It's given its own ruler and what everyone can see, and no more.
import random { Rng }
import ../share/coast { Coast, Direction, Push, point_count }
import ../share/history
import ../share/limits { Seat }
import ../share/rulers { Ruler }
import ./game { Game }

// Now and then it plays as if it held some other ruler, to be harder to read.
const bluff_chance = 0.2

// Moves whose worth is closer than this are chosen between by chance.
const whim = 8

pub fn choose_push(shape: Coast, previous: Push?, own: Ruler, edit rng: Rng) -> Push {
  claim coast.push_refusal(shape, previous, result) is none

  ruler = if rng.chance(bluff_chance) { rng.choice(other_rulers(own)) else own } else { own }
  var best: Push? = none, best_worth = 0
  for push in allowed_pushes(shape, previous) {
    worth = worth_to(ruler, shape, push) + rng.below(whim)
    if best is none or worth > best_worth { (best, best_worth) = (push, worth) }
  }

  best else panic("some push is always allowed")
}

fn allowed_pushes(shape: Coast, previous: Push?) -> List<Push> {
  var pushes = List<Push>()
  for point in 0..point_count {
    for direction in Direction.all { pushes.push(Push { point, direction }) }
  }

  pushes.filter(push => coast.push_refusal(shape, previous, push) is none)
}

// How far a push puts a ruler's average ahead of each of the others', added up.
fn worth_to(ruler: Ruler, shape: Coast, push: Push) -> Int {
  own_gain = ruler.gain(shape, push) * ruler.stride
  other_rulers(ruler).sum(other => own_gain - other.gain(shape, push) * other.stride)
}

// Guesses that each rival holds the ruler whose average their moves have helped most.
pub fn choose_guesses(saved: Game, seat: Seat, own: Ruler) -> List<Ruler?> {
  claim result.size == saved.players.size
  claim every other, guess in result { (guess is none) == (other == seat) and guess != own }

  (start, moves) = (saved.shore.coast(), saved.history())
  saved.seats().map(rival => {
    if rival == seat { return none }
    other_rulers(own).max_by(ruler => history.gain_by(start, moves, rival, ruler) * ruler.stride)
  })
}

fn other_rulers(own: Ruler) -> List<Ruler> { Ruler.all.filter(ruler => ruler != own) }
