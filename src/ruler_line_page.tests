// The line on a game's card that gives the player's own ruler. Every figure here was worked out by
// hand.
import test_tabs { BrowserTab, css }
import server/scenarios { becomes_true, wait }
import ./main { play, play_with_deals }
import ./turns
import ./helpers/boards { board_of, ruler_of }
import ./helpers/moves { lantern_head_pushes, out, play_out, take_turn, take_turns }
import ./helpers/people { joined }
import ./helpers/stages { gathered, start_game, started, started_in_order }
import ./helpers/tabs { open_game, ruler_lines }

with scenarios, test_tabs

fn expect_line(tab: BrowserTab, line: Str) {
  _ = becomes_true(2s, () => ruler_lines(tab) == [line])
  expect ruler_lines(tab) == [line]
}

test "the line comes as the game starts, with each player's own ruler in its color" {
  play_with_deals([[3, 4, 1, 2]], () => {
    (ann, bo) = (joined("Ann"), joined("Bo"))
    code = gathered([ann, bo], :lantern_head)
    (anns, bos) = (ann.open_tab("/"), bo.open_tab("/"))
    for tab in [copy anns, copy bos] {
      expect tab.is_visible("Not started") and ruler_lines(tab).is_empty()
    }

    start_game(ann, code)
    expect_line(anns, "Ruler 3 · average 2 · joint 1st of 4")
    expect_line(bos, "Ruler 4 · average 2 · joint 1st of 4")
    expect anns.texts(css(".game .ruler-3")) == ["Ruler 3"]
    expect bos.texts(css(".game .ruler-4")) == ["Ruler 4"]
  })
}

test "everyone's line follows each push, and agrees with the game's screen" {
  play(() => {
    (code, people) =
      started_in_order(["Ann", "Bo", "Cy", "Di"].map(name => joined(name)), :lantern_head)
    holders = people.sorted_by(person => ruler_of(person, code).stride)
    tabs = holders.map(person => person.open_tab("/"))
    take_turn(people, code, lantern_head_pushes[0])
    expect_line(tabs[1], "Ruler 2 · average 1 2/3 · 4th of 4")
    for at in [0, 2, 3] {
      expect_line(tabs[at], "Ruler {at + 1} · average 2 · joint 1st of 4")
    }

    take_turns(people, code, lantern_head_pushes[1..])
    expect_line(tabs[0], "Ruler 1 · average 2 1/12 · 2nd of 4")
    expect_line(tabs[1], "Ruler 2 · average 1 5/6 · 3rd of 4")
    expect_line(tabs[2], "Ruler 3 · average 1 3/4 · 4th of 4")
    expect_line(tabs[3], "Ruler 4 · average 2 1/3 · 1st of 4")

    for at, holder in holders {
      screen = open_game(holder, code)
      ruler = screen.texts(css(".secret strong"))[0]
      average = screen.texts(css(".tape:has(.holder) .average"))[0]
      expect ruler_lines(tabs[at])[0].starts_with("{ruler} · average {average} · ")
    }
  })
}

test "the place is among all four rulers, whichever one a rival holds" {
  play_with_deals([each([3, 1, 2, 4], [3, 2, 1, 4], [3, 4, 1, 2])], () => {
    (code, people) = started_in_order([joined("Ann"), joined("Bo")])
    tab = people[0].open_tab("/")
    expect_line(tab, "Ruler 3 · average 0 · joint 1st of 4")
    take_turn(people, code, out(1))
    expect_line(tab, "Ruler 3 · average 0 · joint 2nd of 4")
    take_turn(people, code, out(2))
    expect_line(tab, "Ruler 3 · average 0 · joint 3rd of 4")
  })
}

test "each card has its own game's line, and a game that's only watched has no card" {
  play_with_deals([[1, 2, 3, 4], [2, 4, 1, 3], [3, 2, 1, 4]], () => {
    (ann, bo) = (joined("Ann"), joined("Bo"))
    strand = started([ann, bo])
    _ = started([bo, ann], :the_teeth)
    watched = started([bo, joined("Cy")])
    wait(1m)
    take_turn([ann], strand, out(6))
    tab = open_game(ann, watched)
    tab.click("Games")
    expect tab.count(css(".game")) == 2
    expect ruler_lines(tab)
      == ["Ruler 1 · average 1/6 · 3rd of 4", "Ruler 4 · average 2 · joint 1st of 4"]
  })
}

test "the line stays through the guessing, and goes with its card" {
  play_with_deals([[2, 4, 1, 3]], () => {
    (code, people) = started_in_order([joined("Ann"), joined("Bo")], :lantern_head)
    (ann, bo) = (people[0], people[1])
    take_turns(people, code, lantern_head_pushes)
    play_out(people, code)
    expect board_of(ann, code).coast == [2, 6, 5, 4, 4, 2, 6, 3, 6, 4, 2, 4, 3]
    tab = ann.open_tab("/")
    expect tab.is_visible("Time to guess")
    expect_line(tab, "Ruler 2 · average 1 5/6 · 3rd of 4")
    ann.send(Server.turns.lock_guesses(code, [none, :four]))
    expect becomes_true(2s, () => tab.is_visible("Waiting for guesses"))
    expect_line(tab, "Ruler 2 · average 1 5/6 · 3rd of 4")

    bo.send(Server.turns.lock_guesses(code, [:one, none]))
    expect becomes_true(2s, () => tab.count(css(".game")) == 0)
    expect tab.texts(css("tbody tr > *")) == ["Lantern Head", "Bo", "Won", "3", "now"]
  })
}

test "someone who has forfeited still gets the line" {
  play_with_deals([[1, 2, 3, 4]], () => {
    (ann, bo, cy) = (joined("Ann"), joined("Bo"), joined("Cy"))
    code = started([ann, cy, bo])
    take_turn([ann], code, out(6))
    bo.send(Server.turns.resign(code))
    tab = bo.open_tab("/")
    expect tab.texts(css(".game .badge")) == ["Forfeited"]
    expect_line(tab, "Ruler 3 · average 1/2 · 1st of 4")
  })
}
