// A new game, brought to each of its stages. The first four take the same arguments, and return the
// game's code. The first of the people hosts it, and they sit in the order that they're given.
import calls { Seen }
import server/scenarios { TestClient }
import ../../share/paces { Pace }
import ../../share/shores { Shore }
import ../lobby
import ./boards { board_of, players_in, ruler_of }
import ./moves { lantern_head_pushes, locking_in, play_out, take_turns }
import ./people { joined }

pub fn gathered(people: [TestClient], shore: Shore = :long_strand, pace: Pace = :no_clock) -> Text {
  code = people[0].send(Server.lobby.create(shore, pace: pace))
  for guest in people[1..] { guest.send(Server.lobby.join(code)) }
  code
}

pub fn started(people: [TestClient], shore: Shore = :long_strand, pace: Pace = :no_clock) -> Text {
  code = gathered(people, shore, pace: pace)
  start_game(people[0], code)
  code
}

// All eight rounds have been played, and nobody has guessed.
pub fn played_out(
  people: [TestClient],
  shore: Shore = :long_strand,
  pace: Pace = :no_clock,
) -> Text {
  code = started(people, shore, pace: pace)
  play_out(people, code)
  code
}

pub fn finished(people: [TestClient], shore: Shore = :long_strand, pace: Pace = :no_clock) -> Text {
  code = played_out(people, shore, pace: pace)
  for person in people { person.send(locking_in(person, code)) }
  code
}

pub fn start_game(host: TestClient, code: Str) {
  host.send(Server.lobby.start(code, Seen.of(players_in(host, code))))
}

// Returns a started game's code, and its players in the order that they'll move.
pub fn started_in_order(
  people: [TestClient],
  shore: Shore = :long_strand,
  pace: Pace = :no_clock,
) -> (Text, List<TestClient>) {
  code = started(people, shore, pace: pace)
  first = board_of(people[0], code).turn else never
  (code, List.filled_by(people.size, at => copy people[(first + at) % people.size]))
}

pub fn against_computers(host: TestClient, count: Int, shore: Shore = :long_strand) -> Text {
  code = gathered([host], shore)
  for _ in 0..count { host.send(Server.lobby.add_computer(code)) }
  start_game(host, code)
  code
}

// Four people play all eight rounds on Lantern Head, and leave it as `lantern_head_pushes` do. They
// are returned in the order of their rulers.
pub fn game_of_four(pace: Pace = :no_clock) -> (Text, List<TestClient>) {
  people = ["Ann", "Bo", "Cy", "Di"].map(name => joined(name))
  code = started(people, :lantern_head, pace: pace)
  take_turns(people, code, lantern_head_pushes)
  play_out(people, code)
  (code, people.sorted_by(person => ruler_of(person, code).stride))
}
