// What's saved about a game that stays hidden until it's finished.
import ../share/limits { Seat, max_players }
import ../share/rulers { Ruler }

// The four rulers, shuffled. Each player holds the one at their seat, so no two hold the same.
pub data Deal { rulers: List<Ruler> }
  where rulers.size == max_players and Ruler.all.all(ruler => rulers.has(ruler))

pub proof fn no_two_seats_share_a_ruler(deal: Deal, first: Seat, second: Seat) {
  claim first == second or deal.rulers[first] != deal.rulers[second]
}

pub fn shuffled_deal() -> Deal {
  var rulers: List<Ruler> = Ruler.all
  for last in 1..rulers.size { rulers.swap(last, Random.below(last + 1)) }
  Deal { rulers }
}

// A ruler for each seat, and none for the guesser's own.
pub data Guesses { rulers: List<Ruler?> }

// What one player kept hidden.
pub data Hand { ruler: Ruler, guesses: List<Ruler?> }

pub fn Hand.guess_about(self, seat: Size) -> Ruler? { try @guesses.get(seat) }
