// The time left goes by the server's clock, whatever the device's clock and the network do.
import test_server { NetworkMode }
import test_tabs { BrowserTab }
import server/scenarios { move_clock, wait }
import ./main { play, play_with_steady_server }
import ./helpers/boards { board_of }
import ./helpers/people { joined }
import ./helpers/stages { played_out, started_in_order }
import ./helpers/tabs { open_game, timers }

with scenarios, test_tabs

test "the time left goes by the server's clock, and not the device's" {
  (lead, change) = each((10m, 0s), (-10m, 0s), (10m, -10m), (-10m, 10m), (0s, -10m), (0s, 10m))
  play_with_steady_server(() => {
    (code, people) = started_in_order([joined("Ann"), joined("Bo")], pace: :live)
    move_clock(lead)
    (screen, home) = (open_game(people[0], code), people[0].open_tab("/"))
    wait(5s + 200ms)
    expect timers(screen) == ["1:55 left"] and timers(home) == ["1:55 left"]

    // A card's age does go by the device's clock, so it shows that the two clocks differ.
    expect home.is_visible("10 minutes ago") == (lead == 10m)

    move_clock(change)
    wait(15s)
    expect timers(screen) == ["1:40 left"] and timers(home) == ["1:40 left"]
  })
}

// A fault meets only one request, and the page tries again, so this sets one for each try.
fn hold_answers(tab: BrowserTab, seconds: Int) {
  for left in reverse 1..=seconds {
    tab.set_network(:late_reply(left * 1s), only: "server_time", optional: true)
    wait(1s)
  }

  tab.set_network(:ok)
}

test "the time left is right after the first answers about the time were held up" {
  play(() => {
    (code, people) = started_in_order([joined("Ann"), joined("Bo")], pace: :live)
    tab = people[0].open_tab("/how-to-play")
    tab.set_network(:late_reply(7s), only: "server_time")
    tab.visit("/games/{code}")
    hold_answers(tab, 7)
    wait(13s + 200ms)
    expect timers(tab) == ["1:40 left"]

    wait(99s)
    expect board_of(people[0], code).moves.is_empty()
    wait(1s)
    expect board_of(people[0], code).moves.map(it => it.is_by_stand_in) == [true]
  })
}

type Seconds = Int where 1 <= it <= 40
type Minutes = Int where -1500 <= it <= 1500

type Trouble =
  | move_device_clock(Minutes)
  | late_answers(Seconds)
  | late_questions(Seconds)
  | lost_answers(Seconds)
  | offline(Seconds)
  | hidden(Seconds)
  | reload_with_late_answers(Seconds)

type Troubles = List<Trouble> where it.size <= 4

// What the tab's countdown reads, or none if it gives no figure.
fn time_shown(tab: BrowserTab) -> Duration? {
  var seconds = 0
  for part in (try timers(tab)[0].strip_suffix(" left")).split(':') {
    seconds = 60 * seconds + (try part.to_int())
  }

  seconds * 1s
}

// Lets time pass with this fault on every question about the time. Meanwhile the countdown may fall
// short or give no figure, but mustn't promise time that isn't there.
fn watch(tab: BrowserTab, deadline: MonotonicTime, seconds: Seconds, fault: NetworkMode? = none) {
  for _ in 0..seconds {
    if fault is some(mode) { tab.set_network(mode, only: "server_time", optional: true) }
    wait(1s)
    if time_shown(tab) is some(shown) { expect shown <= deadline - Clock.monotonic() + 1s }
  }
}

fn expect_to_recover(is_list: Bool, troubles: [Trouble]) {
  play_with_steady_server(() => {
    (code, people) = started_in_order([joined("Ann"), joined("Bo")], pace: :relaxed)
    deadline = Clock.monotonic() + 48h
    tab = if is_list { people[0].open_tab("/") } else { open_game(people[0], code) }
    for trouble in troubles {
      match trouble {
        :move_device_clock(minutes) => move_clock(minutes * 1m)
        :late_answers(seconds) => watch(tab, deadline, seconds, fault: :late_reply(seconds * 1s))
        :late_questions(seconds) =>
          watch(tab, deadline, seconds, fault: :late_request(seconds * 1s))
        :lost_answers(seconds) => watch(tab, deadline, seconds, fault: :lost_reply(1))
        :offline(seconds) => {
          tab.set_network(:offline, optional: true)
          watch(tab, deadline, seconds)
        }
        :hidden(seconds) => {
          tab.hide()
          wait(seconds * 1s)
          tab.show()
        }
        :reload_with_late_answers(seconds) => {
          tab.set_network(:late_reply(seconds * 1s), only: "server_time")
          tab.reload()
          watch(tab, deadline, seconds, fault: :late_reply(seconds * 1s))
        }
      }

      tab.set_network(:ok)
    }

    watch(tab, deadline, 10)
    shown = time_shown(tab) else panic("the countdown gives no figure")
    expect shown >= deadline - Clock.monotonic() - 2s

    // Nor does a question that arrives long afterward upset it.
    watch(tab, deadline, 30)
  })
}

test "the countdown is never too generous, and is right ten seconds after any troubles" (
  is_list: Bool,
  troubles: Troubles,
) {
  set_time_limit(2m)
  expect_to_recover(is_list, troubles)
}

// Few troubles are drawn, so this makes sure of each kind.
test "the countdown recovers from each trouble, on a device whose clock has just been changed" {
  set_time_limit(2m)
  seconds: Seconds = each(3, 7, 25)
  trouble: Trouble = each(
    :late_answers(seconds),
    :late_questions(seconds),
    :lost_answers(seconds),
    :offline(seconds),
    :hidden(seconds),
    :reload_with_late_answers(seconds),
  )
  expect_to_recover(false, [:move_device_clock(-10), trouble])
}

test "until the server has given its time, the countdown gives no figure" {
  play(() => {
    (code, people) = started_in_order([joined("Ann"), joined("Bo")], pace: :live)
    tab = people[0].open_tab("/how-to-play")
    tab.set_network(:late_reply(5s), only: "server_time")
    tab.visit("/games/{code}")
    expect timers(tab) == ["Checking…"]
    hold_answers(tab, 5)
    wait(200ms)
    expect timers(tab) == ["1:55 left"]
  })
}

test "slow answers don't disturb a countdown that's right" {
  play(() => {
    (code, people) = started_in_order([joined("Ann"), joined("Bo")], pace: :live)
    (tab, steady) = (open_game(people[0], code), open_game(people[1], code))
    for second in 0..45 {
      if second < 30 {
        tab.set_network(:late_request(5s), only: "server_time", optional: true)
      }

      wait(1s)
      expect time_shown(tab) is not none and timers(tab) == timers(steady)
    }
  })
}

// The date then moves on for the server and the device alike, and the device's stopwatch doesn't.
test "the time left is right within ten seconds of a device waking from sleep" {
  play(() => {
    (code, people) = started_in_order([joined("Ann"), joined("Bo")], pace: :live)
    tab = open_game(people[0], code)
    move_clock(1m)
    wait(10s + 200ms)
    expect timers(tab) == ["0:50 left"]
  })
}

// While no game changes, only the answers about the time have today's date in them.
fn answers_in(tab: BrowserTab, time: Duration) -> Int {
  before = tab.received_text().split_text("2027-03-01T").size
  wait(time)
  tab.received_text().split_text("2027-03-01T").size - before
}

test "a list's countdowns share one question, and a screen with none doesn't ask" {
  play(() => {
    (ann, bo) = (joined("Ann"), joined("Bo"))
    for _ in 0..3 { _ = played_out([ann, bo], pace: :relaxed) }
    tab = ann.open_tab("/")
    expect timers(tab).size == 3 and answers_in(tab, 20s) == 2
    tab.click("How to play")
    expect answers_in(tab, 20s) == 0
  })
}
