// Proofs that no mutation gives a secret away, by its reply or by what it saves. Nothing calls
// them.
import calls { Seen }
import server/backend { Tx, User }
import server/private_rows { Private }
import ../share/coast { Push }
import ../share/limits { Seat }
import ../share/paces { Pace }
import ../share/shores { Shore }
import ./game { Player }
import ./lobby { NewGame, Start }
import ./rematch { Rematch }
import ./secrecy { look_alike, reply, same_in_public }
import ./secrets { Deal, Guesses }
import ./state { State }
import ./turns

// Every mutation of a game, with those of its inputs that aren't secret. Add a case for a new one.
pub type Write =
  | create(shore: Shore, pace: Pace)
  | join
  | leave
  | add_computer
  | remove(player: Player)
  | start(players: Seen<List<Player>>, first_seat: Seat)
  | call_off
  | push(moves: Seen<Int>, push: Push)
  | lock_guesses
  | resign
  | play_again(new_code: Text)

pub data Request { code: Text, write: Write }

// Only a start uses `deal`, and only locking in uses `guesses`.
fn send(
  edit db: State,
  edit tx: Tx,
  user: User,
  request: Request,
  deal: Deal,
  guesses: Guesses,
) -> Text? {
  // No secret is ever saved in the place of another, where its new owner would be shown it.
  claim every code: Text {
    db.deals.row(code) == (old db).deals.row(code) or db.deals.row(code) == Private(code, deal)
  }

  claim every code: Text {
    every seat: Int {
      db.guesses.row((code, seat)) == (old db).guesses.row((code, seat))
        or db.guesses.row((code, seat)) == Private(code, guesses)
    }
  }

  code = request.code
  match request.write {
    :create(shore, pace) => return NewGame { code, shore, pace }.save(user, edit db, edit tx)
    :join => lobby.join(user, edit db, edit tx, code)
    :leave => lobby.leave(user, edit db, edit tx, code)
    :add_computer => lobby.add_computer(user, edit db, edit tx, code)
    :remove(player) => lobby.remove(user, edit db, edit tx, code, player)
    :start(players, first_seat) =>
      Start { code, players, first_seat, deal }.save(user, edit db, edit tx)
    :call_off => lobby.call_off(user, edit db, edit tx, code)
    :push(moves, push) => turns.push(user, edit db, edit tx, code, moves, push)
    :lock_guesses => turns.lock_guesses(user, edit db, edit tx, code, guesses.rulers)
    :resign => turns.resign(user, edit db, edit tx, code)
    :play_again(new_code) => return Rematch { code, new_code }.save(user, edit db, edit tx)
  }

  none
}

// The sender's reply or refusal doesn't depend on what they may not know, or on a new deal.
pub fn reply_tells_nothing(
  edit first: State,
  edit second: State,
  edit tx: Tx,
  user: User,
  request: Request,
  deals: (Deal, Deal),
  guesses: Guesses,
) -> ProofOnly<Bool> fails nothing {
  proved require look_alike(first, second, user.id)
  claim result

  one = reply(() => send(edit first, edit tx, user, request, deals.0, guesses))
  other = reply(() => send(edit second, edit tx, user, request, deals.1, guesses))
  proof_only(identical(one, other))
}

// What's saved for everyone to see depends on no secret at all, not even the sender's own.
pub fn saves_no_secret_in_public(
  edit first: State,
  edit second: State,
  edit tx: Tx,
  user: User,
  request: Request,
  deals: (Deal, Deal),
  guesses: (Guesses, Guesses),
) -> ProofOnly<Bool> fails nothing {
  proved require same_in_public(first, second)
  claim result

  // A refusal saves nothing, and only its sender hears of it.
  _ = send(edit first, edit tx, user, request, deals.0, guesses.0) catch _ {
    return proof_only(true)
  }

  _ = send(edit second, edit tx, user, request, deals.1, guesses.1) catch _ {
    return proof_only(true)
  }

  prove identical(first.games.row(request.code), second.games.row(request.code))
  proof_only(have_same_public_rows(first, second))
}

pub spec fn have_same_public_rows(first: State, second: State) -> Bool {
  // A new table won't compile until it's listed here.
  State { names, games, rematches, deals: _, guesses: _ } = first
  every key: Text {
    names.row(key) == second.names.row(key)
      and games.row(key) == second.games.row(key)
      and rematches.row(key) == second.rematches.row(key)
  }
}
