// Scenes run the real main on a simulated network, disk and clock.
import server/scenarios
import ./helpers/people { joined }  // so that stet eval has it

// Starts the server and runs a scene.
pub fn play(scene: fn()) {
  with_settings(settings => scenarios.run(main, settings: settings, scene))
}

// The same, with these files in the server's data folder.
pub fn play_on_files(files: [(Str, [u8])], scene: fn()) {
  with_settings(settings => scenarios.run(main, autostart: false, settings: settings, () => {
    for (name, contents) in files { scenarios.write_file("data/{name}", contents) }
    scenarios.start([])
    scene()
  }))
}

// Put any settings that the server needs here, as in "LIMIT=5".
fn with_settings(run: fn([Str])) {
  run([
    "SMTP={scenarios.mail_relay_address("smtp")}",
    "MAIL_FROM=app@example.com",
    "SITE_URL=https://app.example",
  ])
}

// Tells the date by how much time has passed, so `move_clock` doesn't move it.
locked type SteadyClock { first_date: Moment, first_tick: MonotonicTime }

SteadyClock is Clock {
  forward monotonic, monotonic_micros

  fn now(edit self) -> Moment { @first_date + (Clock.monotonic() - @first_tick) }
}

fn main_with_steady_clock() -> u8 {
  with Clock = SteadyClock { first_date: Clock.now(), first_tick: Clock.monotonic() } { main() }
}

// `move_clock` usually moves the server's clock and the tabs' together. Here it moves only theirs.
pub fn play_with_steady_server(scene: fn()) {
  with_settings(settings => scenarios.run(main_with_steady_clock, settings: settings, scene))
}

// Runs a scene on a server whose games have these deals, in order. Each gives the four rulers'
// strides by seat, and the last one repeats. Even a start that's refused uses one up.
pub fn play_with_deals(deals: [[Int; 4]], scene: fn(), first_seat: Int = 0) {
  with_settings(
    settings => scenarios.run(
      () => with Random = Dealer { deals, first_seat } { main() },
      settings: settings,
      scene,
    )
  )
}

// A start draws who goes first, and then the shuffle's three swaps. Nothing else draws numbers this
// small.
locked type Dealer { deals: List<[Int; 4]>, first_seat: Int, swaps: List<Int> = [] }

Dealer is Random {
  forward bytes

  fn below(edit self, n: Int) -> Int {
    if n > 4 { return Random.below(n) }
    if not @swaps.is_empty() { return @swaps.remove(0) }
    @swaps = swaps_that_deal(@deals[0])
    if @deals.size > 1 { @deals.remove(0) }
    @first_seat % n  // A host may try to start alone.
  }
}

// Runs the shuffle backward, to find what it has to draw.
fn swaps_that_deal(deal: [Int]) -> List<Int> {
  var strides = deal.list(), swaps = List<Int>()
  for last in reverse 1..4 {
    other = strides.find(last + 1) else never
    strides.swap(last, other)
    swaps.insert(0, other)
  }

  swaps
}
