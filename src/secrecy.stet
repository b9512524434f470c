// Proofs that no query gives a secret away. Each asks the same thing of two servers whose secrets
// differ, and shows that the reply is the same. Nothing calls them.
import server/backend { Now, User }
import server/private_rows { Private }
import ./access
import ./account
import ./board
import ./game { Game }
import ./games
import ./secrets { Deal, Guesses }
import ./state { State }

// ## What may be known

// The two differ in nothing but their rulers and guesses.
pub spec fn same_in_public(first: State, second: State) -> Bool {
  identical(second, State { ..first, deals: second.deals, guesses: second.guesses })
}

// They differ only in rulers and guesses that the user may not know yet.
pub spec fn look_alike(first: State, second: State, user_id: Text) -> Bool {
  same_in_public(first, second) and every code: Text {
    if first.games.row(code) is some(saved) {
      every seat, player in saved.players {
        if player == :person(user_id) or is_revealed(saved) {
          first.saved_hand(code, seat) == second.saved_hand(code, seat)
        }
      }
    }
  }
}

// This doesn't ask `Game.stage`, or a slip there would change the rule along with the code.
spec fn is_revealed(saved: Game) -> Bool {
  saved.first_seat is not none
    and saved.moves.size == 8 * saved.players.size
    and not saved.is_called_off
    and every seat in 0..saved.players.size { saved.locked.has(seat) }
}

// The next two show that `look_alike` really does leave the secrets free. Here it's every ruler but
// the user's own, in a game that isn't revealed.
pub fn rulers_are_hidden(
  edit db: State,
  user_id: Text,
  code: Text,
  deal: Deal,
  other_deal: Deal,
) -> ProofOnly<Bool> fails nothing {
  claim result

  saved = db.games.get(code) else return proof_only(true)
  db.deals.put(code, Private(code, deal))
  spec earlier = db
  db.deals.put(code, Private(code, other_deal))
  spec keeps_own = every seat, player in saved.players {
    player != :person(user_id) or deal.rulers[seat] == other_deal.rulers[seat]
  }

  proof_only(is_revealed(saved) or not keeps_own or look_alike(earlier, db, user_id))
}

// Here it's what anyone else has guessed.
pub fn guesses_are_hidden(
  edit db: State,
  user_id: Text,
  code: Text,
  seat: Int,
  other_guesses: Guesses,
) -> ProofOnly<Bool> fails nothing {
  claim result

  saved = db.games.get(code) else return proof_only(true)
  if saved.players.get(seat) == some(:person(user_id)) { return proof_only(true) }
  spec earlier = db
  db.guesses.put((code, seat), Private(code, other_guesses))
  proof_only(is_revealed(saved) or look_alike(earlier, db, user_id))
}

// ## Queries

pub fn screen_tells_nothing(first: State, second: State, user: User, code: Text) -> ProofOnly<Bool>
    fails nothing {
  proved require look_alike(first, second, user.id)
  claim result

  one = reply(() => board.show(user, first, code))
  other = reply(() => board.show(user, second, code))
  prove access.own_hand(first, user, code) == access.own_hand(second, user, code)
  prove reveals_the_same(first, second, code)
  proof_only(identical(one, other))
}

pub fn list_tells_nothing(first: State, second: State, user: User) -> ProofOnly<Bool>
    fails nothing {
  proved require look_alike(first, second, user.id)
  claim result

  one = reply(() => games.mine(user, first))
  other = reply(() => games.mine(user, second))
  prove identical(access.games_of(first, user), access.games_of(second, user))
  prove every code: Text { reveals_the_same(first, second, code) }
  prove every code: Text {
    every saved: Game { lists_the_same(first, second, user, code, saved) }
  }

  proof_only(identical(one, other))
}

spec fn reveals_the_same(first: State, second: State, code: Text) -> Bool {
  if access.revealed_hands(first, code) returns one {
    if access.revealed_hands(second, code) returns other { identical(one, other) }
  }
}

spec fn lists_the_same(first: State, second: State, user: User, code: Text, saved: Game) -> Bool {
  if games.listed(first, user, code, saved) returns one {
    if games.listed(second, user, code, saved) returns other { identical(one, other) }
  }
}

// The other queries don't depend on any secret, even the user's own.
pub fn other_queries_tell_nothing(
  first: State,
  second: State,
  user: User,
  now: Now,
  code: Text,
) -> ProofOnly<Bool> fails nothing {
  proved require same_in_public(first, second)
  claim result

  one = reply(() => board.may_call_off(user, first, now, code))
  other = reply(() => board.may_call_off(user, second, now, code))
  proof_only(
    identical(one, other) and account.my_name(user, first) == account.my_name(user, second)
  )
}

// A refusal could give a secret away too, so it's compared as well.
pub type Reply<T, E> = shown(T) | refused(E)

pub fn reply<T, E>(ask: fn() -> T fails E) -> Reply<T, E> {
  :shown(ask() catch failure { return :refused(failure) })
}
