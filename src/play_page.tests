// Shaping the coast through the page. Every figure here was worked out by hand.
import test_tabs { css, open_tab }
import server/scenarios { becomes_true, wait }
import ./main { play }
import ./helpers/boards { board_of, ruler_of }
import ./helpers/moves { back, lantern_head_pushes, locking_in, out, take_turn, take_turns }
import ./helpers/people { joined, name_of, people_called, sign_in_by_form }
import ./helpers/stages { played_out, started, started_in_order }
import ./helpers/tabs { markers, open_game }

with scenarios, test_tabs

test "a move shows on everyone's chart, and passes the turn" {
  play(() => {
    (code, people) = started_in_order([joined("Ann"), joined("Bo")], :lantern_head)
    (first, second) = (open_game(people[0], code), open_game(people[1], code))
    onlooker = open_game(joined("Cy"), code)
    expect first.is_visible("Your turn") and second.is_visible("{name_of(people[0])}'s turn")
    second.click("Point E")
    expect second.is_disabled("Push E out") and second.is_disabled("Push E in")

    first.click("Point E")
    first.click("Push E out")
    expect becomes_true(2s, () => second.is_visible("Your turn"))
    for tab in [first, second, onlooker] { expect markers(tab) == "2 6 5 5 4 2 6 3 5 4 2 4 2" }
    expect first.is_visible("You pushed E out.") and first.is_visible("Lantern Head · Round 1 of 8")
    expect second.texts(css(".marker.latest")) == ["4"]
    expect second.is_disabled("Push E in")
      and second.is_visible("That would undo the previous move.")

    wait(1s)
    second.click("Push E out")
    expect becomes_true(
      2s,
      () => onlooker.is_visible("Lantern Head · Round 2 of 8 · You're watching"),
    )
    expect not onlooker.is_visible("Point E") and not onlooker.is_visible("Your secret ruler")
  })
}

test "each ruler shows its differences, its exact average and its line" {
  play(() => {
    (code, people) = started_in_order([joined("Ann"), joined("Bo")], :lantern_head)
    take_turns(people, code, lantern_head_pushes)
    tab = open_game(people[0], code)
    expect markers(tab) == "2 6 5 4 4 2 6 3 6 4 2 4 3"
    expect tab.texts(css(".ruler-1 > .gaps span")).join(" ") == "4 1 1 0 2 4 3 3 2 2 2 1"
    expect tab.texts(css(".ruler-3 > .gaps span")).join(" ") == "2 2 2 1"
    expect tab.texts(css(".sum")) == [
      "wiggle 25 ÷ 12 = 2 1/12",
      "wiggle 11 ÷ 6 = 1 5/6",
      "wiggle 7 ÷ 4 = 1 3/4",
      "wiggle 7 ÷ 3 = 2 1/3",
    ]

    tab.click(css(".tape.ruler-4"))
    expect tab.texts(css(".marker.checked")) == ["2", "4", "6", "3"]
    expect tab.attribute(css(".measured"), "d") == "M 50 580 450 380 850 180 1250 480"

    tab.click("Point G")
    expect tab.texts(css(".seaward .gain b")) == ["+2", "+2", "+2", "0"]
    expect tab.texts(css(".inland .gain b")) == ["−2", "0", "−2", "0"]
  })
}

test "the markers and the beach are drawn at each point's distance, with the sea above" {
  play(() => {
    (code, people) = started_in_order([joined("Ann"), joined("Bo")], :lantern_head)
    take_turn(people, code, out(1))
    tab = open_game(people[0], code)
    expect (tab.attribute(css(".sand"), "d") else never).starts_with(
      "M -300 1200 V 580 H 50 C 90 580 110 80 150 80 C 190 80 210 280 250 280"
    )

    // A, B and C are 2, 7 and 5 steps out.
    (chart, boxes) = (tab.bounding_box(css(".chart")), tab.bounding_boxes(css(".marker")))
    for point, (x, y) in [(50.0, 580.0), (150.0, 80.0), (250.0, 280.0)] {
      box = boxes[point]
      expect (box.x + box.width / 2.0 - chart.x - chart.width * x / 1300.0).abs() < 1.0
      expect (box.y + box.height / 2.0 - chart.y - chart.height * y / 820.0).abs() < 1.0
    }
  })
}

test "a player sees their own ruler, and can cover it up" {
  play(() => {
    (code, people) = started_in_order([joined("Ann"), joined("Bo")])
    (tab, own) = (open_game(people[1], code), ruler_of(people[1], code))
    expect tab.texts(css(".secret strong")) == [own.title()]
    expect tab.texts(css(".tape.ruler-{own.stride} .holder")) == ["Yours"]
    expect tab.count(css(".marker.checked")) == own.gaps + 1

    tab.click("Cover")
    expect tab.count(css(".secret strong, .holder, .marker.checked, .measured")) == 0
    tab.click("Show")
    expect tab.count(css(".holder")) == 1
  })
}

test "a push is made once, whatever the network does" {
  play(() => {
    (code, people) = started_in_order([joined("Ann"), joined("Bo")])
    tab = open_game(people[0], code)
    tab.click("Point A")
    tab.set_network(each(:lost_request(1), :lost_reply(1), :repeat(5s)))
    tab.click("Push A in")
    wait(45s)
    expect board_of(people[1], code).moves.size == 1 and tab.is_visible("You pushed A in.")
  })
}

test "a push that arrives a round late is refused, and the player is told" {
  play(() => {
    (code, people) = started_in_order([joined("Ann"), joined("Bo")])
    tab = open_game(people[0], code)
    tab.click("Point A")
    tab.set_network(:late_request(3s))
    tab.click("Push A in")
    for _ in 0..2 { take_turn(people, code, out(6)) }
    expect becomes_true(
      20s,
      () => tab.has_text(css("body"), "The coast has changed since you saw it."),
    )
    wait(10s)
    expect board_of(people[1], code).moves.size == 2
  })
}

test "the clues credit each push to its player, and the log has the newest first" {
  play(() => {
    (ann, bo) = (joined("Ann"), joined("Bo"))
    (code, people) = started_in_order([ann, bo])
    tab = open_game(joined("Cy"), code)
    expect tab.is_visible("Each push will be listed here.")
    take_turns(people, code, [back(4), out(3), back(4), out(12), out(1), out(4)])
    expect becomes_true(2s, () => tab.is_visible("Moves (6)"))

    (first, second) = (name_of(people[0]), name_of(people[1]))
    rows = if first == "Ann" { "+6 +4 0 +4 +1 −1 +3 −1" } else { "+1 −1 +3 −1 +6 +4 0 +4" }
    expect tab.texts(css(".players .name")) == ["Ann", "Bo"]
    expect tab.texts(css(".players .gain b")).join(" ") == rows
    expect tab.texts(css(".who:has(.doing) .name")) == [first]
    expect tab.texts(css(".move"))[..2] == ["{second} pushed E out", "{first} pushed B out"]
    expect tab.texts(css(".moves .gain b"))[..8].join(" ") == "−2 −2 0 −2 +2 0 0 0"
  })
}

test "the clues show the whole of two names that begin alike" {
  play(() => {
    code = started(people_called(["Christopher Lee", "Christopher Lim"]))
    tab = open_game(joined("Cy"), code)
    for row in 1..=2 {
      expect not tab.overflows_horizontally(css(".players li:nth-of-type({row}) .name"))
    }
  })
}

test "a player guesses each rival's ruler, and then waits for the rest" {
  play(() => {
    (ann, bo, cy) = (joined("Ann"), joined("Bo"), joined("Cy"))
    code = played_out([ann, bo, cy])
    (anns, bos, cys) =
      (ruler_of(ann, code).stride, ruler_of(bo, code).stride, ruler_of(cy, code).stride)

    tab = open_game(bo, code)
    expect tab.is_disabled("Ann holds ruler {bos}") and not tab.is_visible("Point A")
    tab.click("Ann holds ruler {cys}")
    expect tab.is_disabled("Lock in guesses")
    tab.click("Cy holds ruler {anns}")
    tab.click("Lock in guesses")
    expect tab.texts(css(".locked"))
      == ["You guessed that Ann holds ruler {cys}.", "You guessed that Cy holds ruler {anns}."]
    expect tab.has_text(css("main"), "Waiting for Ann and Cy.")

    cy.send(locking_in(cy, code))
    expect becomes_true(2s, () => tab.has_text(css("main"), "Waiting for Ann."))
    expect tab.texts(css(".who small")) == ["Guessing", "Locked in", "Locked in"]
    tab.click("Cover")
    expect tab.count(css(".locked")) == 0
  })
}

type Interruption = reload | look_at_the_rules | closed_tab

test "guesses that aren't locked yet are still chosen after an interruption" {
  (interruption, has_rival_locked) = (each(Interruption.all), each(false, true))
  play(() => {
    (ann, bo, cy) = (joined("Ann"), joined("Bo"), joined("Cy"))
    code = played_out([ann, bo, cy])
    (anns, cys) = (ruler_of(ann, code), ruler_of(cy, code))
    var tab = open_game(bo, code)
    tab.click("Ann holds ruler {cys.stride}")
    tab.click("Ann holds ruler {anns.stride}")
    if has_rival_locked { cy.send(locking_in(cy, code)) }
    match interruption {
      :reload => tab.reload()
      :look_at_the_rules => {
        tab.click("How to play")
        tab.back()
      }
      :closed_tab => {
        tab.close()
        tab = open_game(bo, code)
      }
    }

    wait(2s)
    expect tab.is_checked("Ann holds ruler {anns.stride}") and tab.is_disabled("Lock in guesses")
    tab.click("Cy holds ruler {cys.stride}")
    tab.click("Lock in guesses")
    expect board_of(bo, code).my_hand?.guesses == [anns, none, cys]
  })
}

test "a chosen guess isn't shown in another game, or to the next person at the device" {
  play(() => {
    people = [joined("Ann"), joined("Bo"), joined("Cy")]
    (first, second) = (played_out(people), played_out(people))
    tab = open_game(people[0], first)
    tab.click("Cy holds ruler {ruler_of(people[2], first).stride}")
    tab.visit("/games/{second}")
    expect tab.is_visible("Whose ruler is which?") and tab.count(css(".rival :checked")) == 0

    tab.click("Your account")
    tab.click("Sign out")
    sign_in_by_form(tab, "Bo", "a-password")
    tab.visit("/games/{first}")
    expect tab.is_visible("Whose ruler is which?") and tab.count(css(".rival :checked")) == 0
  })
}

test "a player can guess on a device that can store nothing" {
  play(() => {
    (ann, bo, cy) = (joined("Ann"), joined("Bo"), joined("Cy"))
    code = played_out([ann, bo, cy])
    (tab, bos, cys) = (open_game(ann, code), ruler_of(bo, code), ruler_of(cy, code))
    tab.set_storage_full(true)
    tab.click("Bo holds ruler {bos.stride}")
    tab.click("Cy holds ruler {cys.stride}")
    tab.click("Lock in guesses")
    expect board_of(ann, code).my_hand?.guesses == [none, bos, cys]
  })
}

test "a hidden tab's title says when it's your turn" {
  play(() => {
    (code, people) = started_in_order([joined("Ann"), joined("Bo")])
    tab = open_game(people[1], code)
    tab.hide()
    take_turn(people, code, out(0))
    expect becomes_true(20s, () => tab.title() == "Your turn · Long Strand")
  })
}

test "a visitor can practice, under the same rule against undoing" {
  play(() => {
    tab = open_tab("/")
    tab.click("Push G out")
    expect markers(tab) == "6 2 2 3 4 6 3 5 3 4 4 2 6" and tab.is_disabled("Push G in")
    expect tab.texts(css(".sum"))[2] == "wiggle 6 ÷ 4 = 1 1/2"
  })
}
