import server/access_test { Customer }
import server/scenarios
import ./account { joined }
import ./lobby { gathered, start_game }
import ./main { play }
import ./turns { out, pushing }

// This fails if a user can see or change what's another's. It finds each export by itself, and
// what's meant to be shared is listed here.
test "each route keeps users apart" with scenarios {
  set_time_limit(5m)
  access_test.run(play, set_up_users, [
    :shared("/_calls/account/join"),
    :shared("/_calls/reset/*"),

    // A game's code is its invitation, so whoever has it may watch or sit down.
    :shared_input("/_calls/board/*", "code"),
    :shared_input("/_calls/lobby/join", "code"),
    :grants_access("/_calls/lobby/join"),
  ])
}

// This is called for each of two users, on one server.
fn set_up_users(name: Str) -> Customer {
  (user, signed_out) = (joined(name), joined("old-{name}"))
  expect signed_out.post("/_calls/sign_out", "").status() == 204
  friend = joined("friend-{name}")
  friend.send(Server.lobby.leave(gathered([user, friend])))
  waiting = gathered([user, friend])
  user.send(Server.lobby.add_computer(waiting))
  user.send(Server.lobby.remove(waiting, :computer(:gull)))
  code = gathered([user, friend])
  start_game(user, code)

  // Every set-up has to send the same requests, and the first player is drawn, so both try.
  for person in [copy user, copy friend] { _ = person.post_call(pushing(code, 0, out(0))) }
  Customer { people: [user, friend], refused: [(signed_out, "/_calls/account/my_name")] }
}
