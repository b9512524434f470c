// Proofs that computer players and stand-ins don't cheat, though their jobs could unlock every
// seat's hand. Nothing calls them.
import server/backend { Tx }
import server/private_rows { Reader }
import ./computer_players
import ./game { Game }
import ./secrecy { same_in_public }
import ./secrecy_of_writes { have_same_public_rows }
import ./state { State }

// With the same luck and the same hand, a computer player makes the same push or guesses, whatever
// the others hold and have guessed. That goes for other computer players too.
pub fn computer_knows_only_its_own_hand(
  edit first: State,
  edit second: State,
  edit first_tx: Tx,
  edit second_tx: Tx,
  reader: Reader,
  seat: Int,
) -> ProofOnly<Bool> fails nothing {
  proved require same_in_public(first, second) and identical(first_tx, second_tx)
  proved require first.games.row(reader.owner) is some(saved) and acts_next(saved, seat)
  proved require first.saved_hand(reader.owner, seat) == second.saved_hand(reader.owner, seat)
  claim result

  computer_players.act(edit first, edit first_tx, reader)
  computer_players.act(edit second, edit second_tx, reader)
  proof_only(
    have_same_public_rows(first, second)
      and first.saved_hand(reader.owner, seat) == second.saved_hand(reader.owner, seat)
  )
}

// The same for a missed deadline, where only the hand of whoever missed their turn may matter.
pub fn stand_in_knows_only_its_own_hand(
  edit first: State,
  edit second: State,
  edit first_tx: Tx,
  edit second_tx: Tx,
  reader: Reader,
  seat: Int,
) -> ProofOnly<Bool> fails nothing {
  proved require same_in_public(first, second) and identical(first_tx, second_tx)
  proved require first.games.row(reader.owner) is some(saved)
    and if saved.moves.size < 8 * saved.players.size {
      acts_next(saved, seat)
        and first.saved_hand(reader.owner, seat) == second.saved_hand(reader.owner, seat)
    }

  claim result

  spec earlier = first
  computer_players.enforce_deadline(edit first, edit first_tx, reader)
  computer_players.enforce_deadline(edit second, edit second_tx, reader)
  proof_only(
    have_same_public_rows(first, second)
      and identical(first.deals, earlier.deals)
      and identical(first.guesses, earlier.guesses)
  )
}

// This doesn't ask `Game.awaited_autoplay_seat`, which might then give one seat another's ruler
// unnoticed.
spec fn acts_next(saved: Game, seat: Int) -> Bool {
  size = saved.players.size
  if saved.moves.size < 8 * size {
    return seat == ((saved.first_seat else 0) + saved.moves.size) % size
  }

  seat == [0, 1, 2, 3].first_where(
    at => saved.players.get(at) is some(player)
      and (player is :computer(_) or saved.forfeited.has(at))
      and not saved.locked.has(at)
  )
}
