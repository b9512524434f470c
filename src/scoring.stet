// The scores of a finished game.
import ../share/coast { Coast }
import ../share/limits { max_players }
import ../share/points
import ../share/rulers { Ruler }
import ./secrets { Hand }

pub data Score {
  rivals_beaten: Int,
  rivals_matched: Int,
  right_guesses: Int,
  wiggle_points: Int,
  guess_points: Int,
  total: Int,
}

type Comparison = higher | equal | lower

// How the first ruler's average wiggle compares with the second's.
fn compare(shape: Coast, first: Ruler, second: Ruler) -> Comparison {
  // Multiplying out the two fractions compares them with nothing rounded.
  spec lead = first.wiggle(shape) * second.gaps - second.wiggle(shape) * first.gaps
  claim (result is :higher) == (lead > 0) and (result is :equal) == (lead == 0)

  (ours, theirs) = (first.average_twelfths(shape), second.average_twelfths(shape))
  if ours > theirs { :higher } else if ours == theirs { :equal } else { :lower }
}

// `hands` has each seat's.
fn score(shape: Coast, hands: [Hand], seat: Size) -> Score {
  require seat < hands.size <= max_players

  own = hands[seat]
  rivals = List.filled_by(hands.size, other => other).filter(other => other != seat)
  rivals_beaten = rivals.count(rival => compare(shape, own.ruler, hands[rival].ruler) is :higher)
  rivals_matched = rivals.count(rival => compare(shape, own.ruler, hands[rival].ruler) is :equal)
  right_guesses = rivals.count(rival => own.guess_about(rival) == hands[rival].ruler)

  wiggle_points =
    rivals_beaten * points.for_beating_a_rival + rivals_matched * points.for_matching_a_rival
  guess_points = right_guesses * points.for_a_right_guess
  total = wiggle_points + guess_points
  Score { rivals_beaten, rivals_matched, right_guesses, wiggle_points, guess_points, total }
}

pub data Standing { hand: Hand, score: Score, is_winner: Bool }

// Returns each seat's standing. Everyone who has the most points wins.
pub fn standings(shape: Coast, hands: [Hand]) -> List<Standing> {
  require hands.size <= max_players
  claim result.size == hands.size
  claim every seat, standing in result {
    standing.hand == hands[seat] and standing.score == score(shape, hands, seat)
  }

  claim every standing in result {
    standing.is_winner == every other in result { other.score.total <= standing.score.total }
  }

  scores = List.filled_by(hands.size, seat => score(shape, hands, seat))
  List.filled_by(hands.size, seat => Standing {
    hand: hands[seat],
    score: scores[seat],
    is_winner: scores.all(other => other.total <= scores[seat].total),
  })
}
