// Scenes run the real main on a simulated network, disk and clock.
import server/scenarios
import ./helpers/people { joined }  // so that stet eval has it

// Starts the server and runs a scene.
pub fn play(scene: fn()) {
  with_settings(settings => scenarios.run(main, settings: settings, scene))
}

// The same, with these files in the server's data folder.
pub fn play_on_files(files: [(Str, [u8])], scene: fn()) {
  with_settings(settings => scenarios.run(main, autostart: false, settings: settings, () => {
    for (name, contents) in files { scenarios.write_file("data/{name}", contents) }
    scenarios.start([])
    scene()
  }))
}

// Put any settings that the server needs here, as in "LIMIT=5".
fn with_settings(run: fn([Str])) {
  run([
    "SMTP={scenarios.mail_relay_address("smtp")}",
    "MAIL_FROM=app@example.com",
    "SITE_URL=https://app.example",
  ])
}

// Tells the date by how much time has passed, so `move_clock` doesn't move it.
locked type SteadyClock { first_date: Moment, first_tick: MonotonicTime }

SteadyClock is Clock {
  forward monotonic, monotonic_micros

  fn now(edit self) -> Moment { @first_date + (Clock.monotonic() - @first_tick) }
}

fn main_with_steady_clock() -> u8 {
  with Clock = SteadyClock { first_date: Clock.now(), first_tick: Clock.monotonic() } { main() }
}

// `move_clock` usually moves the server's clock and the tabs' together. Here it moves only theirs.
pub fn play_with_steady_server(scene: fn()) {
  with_settings(settings => scenarios.run(main_with_steady_clock, settings: settings, scene))
}

// Stacks the deck. Only the shuffle and the choice of who goes first draw numbers this small.
locked type Dealer { has_shuffled: Bool = false }

Dealer is Random {
  forward bytes

  fn below(edit self, n: Int) -> Int {
    match n {
      1..=3 => n - 1
      4 => if replace(edit @has_shuffled, true) { 1 } else { 3 }
      else => Random.below(n)
    }
  }
}

fn main_with_dealer() -> u8 {
  with Random = Dealer {} { main() }
}

// This server's first shuffle gives rulers 1, 2, 3 and 4, and every later one gives 1, 4, 3 and 2.
pub fn play_with_stacked_deck(scene: fn()) {
  with_settings(settings => scenarios.run(main_with_dealer, settings: settings, scene))
}

// Gives these answers to the draws that start games, in order.
locked type Draws { answers: List<Int> }

Draws is Random {
  forward bytes

  fn below(edit self, n: Int) -> Int {
    if n <= 4 { @answers.remove(0) } else { Random.below(n) }
  }
}

// The host goes first in each game that this server starts, and each has the next of these deals,
// which give the four rulers' strides by seat.
pub fn play_with_deals(deals: [[Int; 4]], scene: fn()) {
  answers = deals.flat_map(deal => [0] + swaps_that_deal(deal))
  with_settings(
    settings => scenarios.run(
      () => with Random = Draws { answers } { main() },
      settings: settings,
      scene,
    )
  )
}

// Runs the shuffle backward, to find what it has to draw.
fn swaps_that_deal(deal: [Int]) -> List<Int> {
  var strides = deal.list(), swaps = List<Int>()
  for last in reverse 1..4 {
    other = strides.find(last + 1) else never
    strides.swap(last, other)
    swaps.insert(0, other)
  }

  swaps
}
