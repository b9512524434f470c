// How the screens fit, which takes a real browser.
import test_tabs { BrowserTab, css, open_tab }
import server/scenarios { becomes_true, wait }
import ./main { play, play_with_deals }
import ./rematch
import ./turns
import ./helpers/moves { lantern_head_pushes, locking_in, out, play_out, take_turn, take_turns }
import ./helpers/people { joined, people_called }
import ./helpers/stages { gathered, start_game, started_in_order }
import ./helpers/tabs { ruler_lines }

with scenarios, test_tabs

// Nothing in `main` may hide what's too wide for it, or push the page wider.
fn expect_to_fit(tab: BrowserTab, heading: Str) {
  expect becomes_true(5s, () => tab.has_text(css("main"), heading))
  for width in [360, 800, 1280] {
    tab.resize(width, 800)
    for part in [
      "html",
      "main",
      "main :is(h1, p, .card, .name, .caption, .holder, td, :has(> table))",
    ] {
      expect not tab.overflows_horizontally(css(part))
    }
  }
}

test "the widest names are shown whole at every stage of a game, on any screen" {
  set_time_limit(3m)
  widest = "W".repeat(30)
  play(() => {
    people = people_called([widest, widest, widest, widest])
    code = gathered(people)
    (tab, home) = (people[1].open_tab("/games/{code}"), people[1].open_tab("/"))
    expect_to_fit(tab, "Waiting for")
    expect_to_fit(home, "Not started")

    start_game(people[0], code)
    expect_to_fit(tab, "Round 1 of 8")
    play_out(people, code)
    expect_to_fit(tab, "Whose ruler is which?")
    people[1].send(locking_in(people[1], code))
    expect_to_fit(tab, "You guessed that")

    for seat in [0, 2, 3] { people[seat].send(locking_in(people[seat], code)) }
    _ = people[0].send(Server.rematch.play_again(code))
    expect_to_fit(tab, "wants to play again.")
  })
}

test "the question about removing someone shows the widest name whole on a phone" {
  set_time_limit(2m)
  widest = "W".repeat(30)
  play(() => {
    people = people_called(["Ann", widest])
    tab = people[0].open_tab("/games/{gathered(people)}")
    tab.resize(360, 800)
    tab.click("Remove {widest}")
    expect tab.is_visible("Remove {widest}?") and not tab.overflows_horizontally(css("dialog"))
  })
}

test "how to play explains the clock, to a visitor too, on any screen" {
  set_time_limit(2m)
  play(() => {
    for tab in [
      joined("Ann").open_tab("/how-to-play"),
      open_tab("/how-to-play", browser: "visitor"),
    ] {
      expect_to_fit(tab, "The host picks No clock, Live (2 minutes) or Relaxed (48 hours).")
      expect tab.texts(css(".topics h3"))
        == ["Pace", "The stand-in", "Forfeiting", "What a forfeit costs", "Calling off"]
    }
  })
}

test "the clock, a stand-in and a forfeit fit beside the widest names" {
  set_time_limit(3m)
  widest = "W".repeat(30)
  play(() => {
    (code, people) = started_in_order(people_called([widest, widest]), pace: :relaxed)
    (tab, home) = (people[1].open_tab("/games/{code}"), people[1].open_tab("/"))
    expect_to_fit(tab, " left")
    people[0].send(Server.turns.resign(code))
    expect_to_fit(tab, "stand-in pushed")
    expect_to_fit(home, " left")
    people[1].send(Server.turns.resign(code))
    wait(30s)
    expect_to_fit(tab, "Nobody wins")
  })
}

test "a card shows the whole of its ruler's line and the time left on the narrowest phone" {
  set_time_limit(2m)
  widest = "W".repeat(30)
  play_with_deals([[1, 2, 3, 4]], () => {
    (code, people) = started_in_order(
      people_called(["Ann", widest, widest, widest]),
      :lantern_head,
      pace: :relaxed,
    )
    take_turns(people, code, lantern_head_pushes)
    tab = people[0].open_tab("/")
    tab.resize(320, 640)
    expect tab.is_visible("Your turn, round 2 of 8") and tab.has_text(css(".countdown"), " left")
    expect ruler_lines(tab) == ["Ruler 1 · average 2 1/12 · 2nd of 4"]
    expect not tab.overflows_horizontally(css("html, .game, .about"))

    // The card hides whatever passes its edge, so everything has to stay clear of that.
    card = tab.bounding_box(css(".game"))
    for part in tab.bounding_boxes(css(".about > *, .own-ruler > *")) {
      expect part.x + part.width <= card.x + card.width - 8.0
      expect part.y + part.height <= card.y + card.height - 8.0
    }
  })
}

test "the list of moves shows five whole rows, and says when it scrolls" {
  set_time_limit(2m)
  play(() => {
    (code, people) = started_in_order([joined("Annabel"), joined("Bartholomew")])
    for point in 0..5 { take_turn(people, code, out(point)) }
    tab = joined("Cy").open_tab("/games/{code}")
    expect tab.count(css(".moves li")) == 5 and not tab.has_text(css("main"), "Scroll")
    for person in people { person.send(Server.turns.resign(code)) }
    expect becomes_true(30s, () => tab.is_visible("Scroll the list for all 16 moves."))
    for width in [360, 800, 1280] {
      tab.resize(width, 800)
      (list, rows) = (tab.bounding_box(css(".moves")), tab.bounding_boxes(css(".moves li")))
      expect (rows[5].y - list.y - list.height).abs() < 1.0
    }
  })
}
