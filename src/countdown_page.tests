// The time left goes by the server's clock, whatever the device's clock and the network do.
import test_tabs { BrowserTab }
import server/scenarios { move_clock, wait }
import ./account { joined }
import ./clock_page { timers }
import ./main { play, play_with_steady_server }
import ./play_page { open_game }
import ./turns { board_of, started }

with scenarios, test_tabs

test "the time left goes by the server's clock, and not the device's" {
  (lead, change) = each((10m, 0s), (-10m, 0s), (10m, -10m), (-10m, 10m), (0s, -10m), (0s, 10m))
  play_with_steady_server(() => {
    (code, people) = started([joined("Ann"), joined("Bo")], pace: :live)
    move_clock(lead)
    (screen, home) = (open_game(people[0], code), people[0].open_tab("/"))
    wait(5s + 200ms)
    expect timers(screen) == ["1:55 left"] and timers(home) == ["1:55 left"]

    // A card's age does go by the device's clock, so it shows that the two clocks differ.
    expect home.is_visible("10 minutes ago") == (lead == 10m)

    move_clock(change)
    wait(15s)
    expect timers(screen) == ["1:40 left"] and timers(home) == ["1:40 left"]
  })
}

// A fault meets only one request, and the page tries again, so this sets one for each try.
fn hold_answers(tab: BrowserTab, seconds: Int) {
  for left in reverse 1..=seconds {
    tab.set_network(:late_reply(left * 1s), only: "server_time", optional: true)
    wait(1s)
  }

  tab.set_network(:ok)
}

test "the time left is right after the first answers about the time were held up" {
  play(() => {
    (code, people) = started([joined("Ann"), joined("Bo")], pace: :live)
    tab = people[0].open_tab("/how-to-play")
    tab.set_network(:late_reply(7s), only: "server_time")
    tab.visit("/games/{code}")
    hold_answers(tab, 7)
    wait(13s + 200ms)
    expect timers(tab) == ["1:40 left"]

    wait(99s)
    expect board_of(people[0], code).moves.is_empty()
    wait(1s)
    expect board_of(people[0], code).moves.map(it => it.is_by_stand_in) == [true]
  })
}
