import json
import server/access_test { Customer }
import server/request_search
import server/scenarios { TestClient, checkpoint }
import ../share/rulers { Ruler }
import ./lobby
import ./main { play }
import ./rematch
import ./reset
import ./turns
import ./helpers/moves { out, pushing }
import ./helpers/people { joined, mailed_code }
import ./helpers/stages { gathered, started }

// This fails if a user can see or change what's another's. It finds each export by itself, and
// what's meant to be shared is listed here.
test "each route keeps users apart" with scenarios {
  set_time_limit(5m)
  access_test.run(play, set_up_users, [
    :shared("/_calls/account/join"),
    :shared("/_calls/reset/*"),

    // A game's code is its invitation, so whoever has it may watch or sit down.
    :shared_input("/_calls/board/*", "code"),
    :shared_input("/_calls/lobby/join", "code"),
    :grants_access("/_calls/lobby/join"),
  ])
}

// This sends made-up requests, moves the clock and restarts the server.
test "no request panics or breaks a rule" (seed: request_search.Seed) with scenarios {
  set_time_limit(5m)
  request_search.run(play, seed, set_up_users)
}

// This is called for each of two users, on one server.
fn set_up_users(name: Str) -> Customer {
  (user, signed_out) = (joined(name), joined("old-{name}"))
  expect signed_out.post("/_calls/sign_out", "").status() == 204
  offer_reset_code(user, "old-{name}")
  friend = joined("friend-{name}")
  friend.send(Server.lobby.leave(gathered([user, friend])))
  waiting = gathered([user, friend])
  user.send(Server.lobby.add_computer(waiting))
  user.send(Server.lobby.remove(waiting, :computer(:gull)))
  code = started([user, friend])

  // Every set-up has to send the same requests, and the deal is random. So each player tries each
  // move and two guesses, and just one of each goes through.
  for number in 0..16 {
    for person in [copy user, copy friend] {
      _ = person.post_call(pushing(code, number, out(number % 13)))
    }
  }

  for ruler in [Ruler.one, :two] {
    _ = user.post_call(Server.turns.lock_guesses(code, [none, ruler]))
    _ = friend.post_call(Server.turns.lock_guesses(code, [ruler, none]))
  }

  _ = user.send(Server.rematch.play_again(code))

  // Whoever isn't signed in is refused everything but the ways in.
  closed = "/_calls/* except /_calls/account/join /_calls/account/sign_in /_calls/reset/* /_calls/session /_calls/sign_out"
  Customer { people: [user, friend], refused: [(signed_out, closed)] }
}

// The search can't read mail, and a code that has been used is no good to it. So this shows it one
// that stays live, since the password that goes with it is too short.
fn offer_reset_code(sender: TestClient, name: Str) {
  since = checkpoint()
  sender.send(Server.reset.send_link("{name}@example.com"))
  body = json.object().text("code", mailed_code(name, since)).text("password", "a").finish()
  expect sender.post("/_calls/reset/set_password", body).status() == 400
}
