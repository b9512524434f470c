// The clock, through the page.
import test_tabs { css }
import server/scenarios { becomes_true, wait }
import ./main { play }
import ./helpers/moves { guess_holders, locking_in, out, pushing }
import ./helpers/people { joined, name_of }
import ./helpers/refusals { out_of_time, refusal, too_late_to_guess }
import ./helpers/stages { game_of_four, gathered, started, started_in_order }
import ./helpers/tabs { column, open_game, shown_as_forfeited, timers }

with scenarios, test_tabs

test "everyone sees the time count down, and a missed turn is marked as the stand-in's" {
  set_time_limit(2m)
  play(() => {
    onlooker = joined("Cy")
    (code, people) = started_in_order([joined("Ann"), joined("Bo")], pace: :live)
    (first, second) = (people[0], people[1])
    tabs = [first, second, onlooker].map(it => open_game(it, code))
    (first_home, second_home) = (first.open_tab("/"), second.open_tab("/"))
    wait(118s)
    first.send(pushing(code, 0, out(0)))
    wait(30s + 200ms)
    for tab in tabs + [second_home] { expect timers(tab) == ["1:30 left"] }
    expect timers(first_home).is_empty()
    wait(1s)
    expect timers(tabs[2]) == ["1:29 left"]

    tabs[1].click("Point F")
    wait(87s)
    tabs[1].set_network(:late_request(3s))
    tabs[1].click("Push F out")
    expect becomes_true(5s, () => tabs[1].has_text(css("body"), out_of_time))
    expect becomes_true(3s, () => timers(tabs[0]) == ["1:57 left"])
    moves = tabs[2].texts(css(".move"))
    expect moves.size == 2 and moves[0].starts_with("{name_of(second)}'s stand-in pushed ")
    expect moves[1] == "{name_of(first)} pushed A out" and shown_as_forfeited(tabs[2]).is_empty()
  })
}

test "no time shows before the start or with no clock, and a Relaxed game shows hours" {
  play(() => {
    (ann, bo) = (joined("Ann"), joined("Bo"))
    for code in [gathered([ann, bo], pace: :live), started([ann, bo])] {
      for tab in [open_game(ann, code), ann.open_tab("/")] {
        expect timers(tab).is_empty()
        tab.close()
      }
    }

    code = started([ann, bo], pace: :relaxed)
    wait(25h + 200ms)
    expect timers(open_game(ann, code)) == ["23:00:00 left"]
  })
}

test "when one of four never locks in, the rest finish, and that one forfeits" {
  set_time_limit(2m)
  play(() => {
    (code, holders) = game_of_four(pace: :live)
    (absent, names) = (holders[3], holders.map(it => name_of(it)))
    guess_holders(holders[0], code, holders, [0, 3, 2, 4])
    guess_holders(holders[1], code, holders, [1, 0, 1, 4])
    (tab, home, winners_home) =
      (open_game(holders[0], code), absent.open_tab("/"), holders[1].open_tab("/"))
    expect becomes_true(2m, () => timers(tab) == ["0:01 left"])
    expect timers(home).size == 1 and timers(winners_home).is_empty()
    guess_holders(holders[2], code, holders, [2, 1, 0, 1])
    wait(1s)
    expect refusal(absent, locking_in(absent, code)) == too_late_to_guess
    wait(4s)
    expect refusal(absent, locking_in(absent, code)) == too_late_to_guess

    expect tab.texts(css("h1")) == ["{names[1]} wins"] and timers(tab).is_empty()
    expect column(tab, 2) == ["8", "7", "0", "0"]
    expect tab.has_text(css(".player", showing: names[3]), "Forfeited")
    expect home.texts(css(".stats dd")) == ["1", "0", "0 of 0"] and column(home, 3) == ["Forfeited"]
    expect winners_home.texts(css(".stats dd")) == ["1", "1", "2 of 3"]

    again = open_game(absent, code)
    expect again.is_visible("Lantern Head · Live (2 minutes)")
    again.click("Play again")
    expect again.is_visible("{names[3]}'s game") and again.is_visible("Pace: Live (2 minutes).")
  })
}
