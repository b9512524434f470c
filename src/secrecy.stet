// Proofs that a game's screen gives nothing away. Each changes a secret, and shows that the reply
// stays the same. Nothing calls them.
import server/backend { User }
import server/private_rows { Private }
import ./access
import ./board
import ./secrets { Deal, Guesses }
import ./state { State }

// While a guess is still open, any two deals that give the user the same ruler look alike to them.
pub fn rulers_are_hidden(
  edit db: State,
  user: User,
  asked_code: Text,
  code: Text,
  deal: Deal,
  other_deal: Deal,
) -> ProofOnly<Bool> fails nothing {
  claim result

  saved = db.games.get(code) else return proof_only(true)
  if saved.stage() is :finished { return proof_only(true) }
  if saved.seat_of(user.id) is some(own) and deal.rulers[own] != other_deal.rulers[own] {
    return proof_only(true)
  }

  db.deals.put(code, Private(code, deal))
  before = reply(() => board.show(user, db, asked_code))
  spec earlier = db
  db.deals.put(code, Private(code, other_deal))
  after = reply(() => board.show(user, db, asked_code))
  prove reads_same_secrets(earlier, db, user, asked_code)
  proof_only(identical(before, after))
}

// While a guess is still open, it makes no difference to the user what anyone else has guessed.
pub fn guesses_are_hidden(
  edit db: State,
  user: User,
  asked_code: Text,
  code: Text,
  seat: Int,
  other_guesses: Guesses,
) -> ProofOnly<Bool> fails nothing {
  claim result

  saved = db.games.get(code) else return proof_only(true)
  if saved.stage() is :finished or saved.seat_of(user.id) == seat { return proof_only(true) }

  before = reply(() => board.show(user, db, asked_code))
  spec earlier = db
  db.guesses.put((code, seat), Private(code, other_guesses))
  after = reply(() => board.show(user, db, asked_code))
  prove reads_same_secrets(earlier, db, user, asked_code)
  proof_only(identical(before, after))
}

// These are the only two ways in which a query can read a secret.
spec fn reads_same_secrets(first: State, second: State, user: User, code: Text) -> Bool {
  identical(access.own_hand(first, user, code), access.own_hand(second, user, code))
    and identical(access.revealed_hands(first, code), access.revealed_hands(second, code))
}

// A refusal could give a secret away too, so it's compared as well.
type Reply<T, E> = shown(T) | refused(E)

fn reply<T, E>(ask: fn() -> T fails E) -> Reply<T, E> {
  :shown(ask() catch failure { return :refused(failure) })
}
