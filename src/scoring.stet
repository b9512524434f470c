// The scores of a finished game.
import ../share/coast { Coast }
import ../share/limits { max_players }
import ../share/points
import ../share/rulers { Ruler }
import ./secrets { Hand }

pub data Score {
  rivals_beaten: Int,
  rivals_matched: Int,
  right_guesses: Int,
  wiggle_points: Int,
  guess_points: Int,
  total: Int,
}

type Comparison = higher | equal | lower

// How the first ruler's average wiggle compares with the second's.
fn compare(shape: Coast, first: Ruler, second: Ruler) -> Comparison {
  claim (result is :higher) == (lead(shape, first, second) > 0)
  claim (result is :equal) == (lead(shape, first, second) == 0)

  (ours, theirs) = (first.average_twelfths(shape), second.average_twelfths(shape))
  if ours > theirs { :higher } else if ours == theirs { :equal } else { :lower }
}

// `hands` has each seat's.
fn score(shape: Coast, hands: [Hand], seat: Size) -> Score {
  require seat < hands.size <= max_players
  claim is_right_score(result, shape, hands, seat)

  own = hands[seat]
  rivals = List.filled_by(hands.size, other => other).filter(other => other != seat)
  rivals_beaten = rivals.count(rival => compare(shape, own.ruler, hands[rival].ruler) is :higher)
  rivals_matched = rivals.count(rival => compare(shape, own.ruler, hands[rival].ruler) is :equal)
  right_guesses = rivals.count(rival => own.guess_about(rival) == hands[rival].ruler)

  wiggle_points =
    rivals_beaten * points.for_beating_a_rival + rivals_matched * points.for_matching_a_rival
  guess_points = right_guesses * points.for_a_right_guess
  total = wiggle_points + guess_points
  Score { rivals_beaten, rivals_matched, right_guesses, wiggle_points, guess_points, total }
}

const forfeited_score = Score {
  rivals_beaten: 0,
  rivals_matched: 0,
  right_guesses: 0,
  wiggle_points: 0,
  guess_points: 0,
  total: 0,
}

pub data Standing { hand: Hand, score: Score, is_winner: Bool }

// Returns each seat's standing. Of those who haven't forfeited, everyone who has the most points
// wins.
pub fn standings(shape: Coast, hands: [Hand], forfeited: [Int]) -> List<Standing> {
  require hands.size <= max_players
  claim result.size == hands.size
  claim every seat, standing in result {
    standing.hand == hands[seat]
      and if forfeited.has(seat) {
        is_nothing(standing.score)
      } else {
        is_right_score(standing.score, shape, hands, seat)
      }
  }

  claim every seat, standing in result { standing.is_winner == wins(result, forfeited, seat) }

  // Walking away never wins, and never keeps the others from having a winner.
  claim every seat, standing in result { not (standing.is_winner and forfeited.has(seat)) }
  claim result.any(it => it.is_winner) == any seat in 0..hands.size { not forfeited.has(seat) }

  scores = List.filled_by(hands.size, seat => if forfeited.has(seat) {
    forfeited_score
  } else {
    score(shape, hands, seat)
  })

  List.filled_by(hands.size, seat => Standing {
    hand: hands[seat],
    score: scores[seat],
    is_winner: not forfeited.has(seat) and scores.all(other => other.total <= scores[seat].total),
  })
}

// ## What the scores have to be

// Multiplying out the two averages' fractions compares them with nothing rounded.
spec fn lead(shape: Coast, first: Ruler, second: Ruler) -> Int {
  opaque
  first.wiggle(shape) * second.gaps - second.wiggle(shape) * first.gaps
}

// The amounts are written out as NOTES.md gives them, so that a slip in points.stet is caught too.
pub spec fn is_right_score(scored: Score, shape: Coast, hands: [Hand], seat: Int) -> Bool {
  own = hands.get(seat) else return false
  scored.rivals_beaten == count_rivals(hands, seat, (_, it) => lead(shape, own.ruler, it) > 0)
    and scored.rivals_matched
      == count_rivals(hands, seat, (_, it) => lead(shape, own.ruler, it) == 0)
    and scored.right_guesses
      == count_rivals(hands, seat, (at, it) => own.guesses.get(at) == some(some(it)))
    and scored.wiggle_points == 2 * scored.rivals_beaten + scored.rivals_matched
    and scored.guess_points == 3 * scored.right_guesses
    and scored.total == scored.wiggle_points + scored.guess_points
}

pub spec fn is_nothing(scored: Score) -> Bool {
  scored.right_guesses == 0
    and scored.wiggle_points == 0
    and scored.guess_points == 0
    and scored.total == 0
}

pub spec fn wins(shown: [Standing], forfeited: [Int], seat: Int) -> Bool {
  own = shown.get(seat) else return false
  not forfeited.has(seat)
    and every at, other in shown { forfeited.has(at) or other.score.total <= own.score.total }
}

// `counts` is given each rival's seat and ruler.
spec fn count_rivals(hands: [Hand], seat: Int, counts: fn(Int, Ruler) -> Bool) -> Int {
  [0, 1, 2, 3].count(at => at != seat and at < hands.size and counts(at, hands[at].ruler))
}

// A higher average always earns more than a lower one, and equal averages earn the same, wherever
// their players sit. That's between two who haven't forfeited.
pub proof fn higher_average_earns_more(shape: Coast, hands: [Hand], seat: Size, rival: Size) {
  require seat < hands.size <= max_players and rival < hands.size

  spec ahead = lead(shape, hands[seat].ruler, hands[rival].ruler)
  spec margin = score(shape, hands, seat).wiggle_points - score(shape, hands, rival).wiggle_points
  claim (margin > 0) == (ahead > 0) and (margin == 0) == (ahead == 0)

  // Against each player in turn, whoever is ahead does at least as well.
  prove every at in 0..hands.size {
    ours = lead(shape, hands[seat].ruler, hands[at].ruler)
    theirs = lead(shape, hands[rival].ruler, hands[at].ruler)
    (ahead < 0 or ours.clamp(-1, 1) >= theirs.clamp(-1, 1))
      and (ahead > 0 or ours.clamp(-1, 1) <= theirs.clamp(-1, 1))
  }

  prove (margin > 0) == (ahead > 0) and (margin == 0) == (ahead == 0) by { cases hands.size }
}
