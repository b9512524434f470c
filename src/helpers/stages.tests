// A new game, brought to each of its stages.
import calls { Seen }
import server/scenarios { TestClient }
import ../../share/paces { Pace }
import ../../share/shores { Shore }
import ../lobby
import ./boards { board_of, players_in, ruler_of }
import ./moves { back, guessing, out, play_out, take_turn }
import ./people { joined }

// Returns the code of a game that the first of these people hosts, and the others have joined.
pub fn gathered(people: [TestClient], shore: Shore = :long_strand, pace: Pace = :no_clock) -> Text {
  code = people[0].send(Server.lobby.create(shore, pace: pace))
  for guest in people[1..] { guest.send(Server.lobby.join(code)) }
  code
}

pub fn start_game(host: TestClient, code: Str) {
  host.send(Server.lobby.start(code, Seen.of(players_in(host, code))))
}

// Returns a new game's code, and its players in the order that they'll move.
pub fn started(
  people: [TestClient],
  shore: Shore = :long_strand,
  pace: Pace = :no_clock,
) -> (Text, List<TestClient>) {
  code = gathered(people, shore, pace: pace)
  start_game(people[0], code)
  first = board_of(people[0], code).turn else never
  (code, List.filled_by(people.size, at => copy people[(first + at) % people.size]))
}

// Returns a game whose rounds have all been played.
pub fn played_out(people: [TestClient]) -> Text {
  (code, _) = started(people)
  play_out(people, code)
  code
}

pub fn finished(people: [TestClient], pace: Pace = :no_clock) -> Text {
  (code, _) = started(people, :the_teeth, pace: pace)
  play_out(people, code)
  for person in people { person.send(guessing(person, code)) }
  code
}

pub fn against_computers(host: TestClient, count: Int) -> Text {
  code = gathered([host])
  for _ in 0..count { host.send(Server.lobby.add_computer(code)) }
  start_game(host, code)
  code
}

// Four people play on Lantern Head, and leave the averages at 2 1/12, 1 5/6, 1 3/4 and 2 1/3. They
// are returned in the order of their rulers.
pub fn game_of_four(pace: Pace = :no_clock) -> (Text, List<TestClient>) {
  (code, people) =
    started(["Ann", "Bo", "Cy", "Di"].map(name => joined(name)), :lantern_head, pace: pace)
  for push in [out(4), back(3), out(8), out(12)] { take_turn(people, code, push) }
  play_out(people, code)
  (code, people.sorted_by(person => ruler_of(person, code).stride))
}
