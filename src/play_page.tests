// Shaping the coast through the page. Every figure here was worked out by hand.
import test_tabs { BrowserTab, css }
import server/scenarios { TestClient, becomes_true, wait }
import ./account { joined }
import ./board { ruler_of }
import ./main { play }
import ./turns { back, board_of, out, started, take_turn }

with scenarios, test_tabs

pub fn open_game(person: TestClient, code: Str) -> BrowserTab { person.open_tab("/games/{code}") }

pub fn name_of(person: TestClient) -> Text { person.send(Server.account.my_name()) }

pub fn markers(tab: BrowserTab) -> Text { tab.texts(css(".marker")).join(" ") }

test "a move shows on everyone's chart, and passes the turn" {
  play(() => {
    (code, people) = started([joined("Ann"), joined("Bo")], :lantern_head)
    (first, second) = (open_game(people[0], code), open_game(people[1], code))
    onlooker = open_game(joined("Cy"), code)
    expect first.is_visible("Your turn") and second.is_visible("{name_of(people[0])}'s turn")
    second.click("Point E")
    expect second.is_disabled("Push E out") and second.is_disabled("Push E in")

    first.click("Point E")
    first.click("Push E out")
    expect becomes_true(2s, () => second.is_visible("Your turn"))
    for tab in [first, second, onlooker] { expect markers(tab) == "2 6 5 5 4 2 6 3 5 4 2 4 2" }
    expect first.is_visible("You pushed E out.") and first.is_visible("Lantern Head · Round 1 of 8")
    expect second.texts(css(".marker.latest")) == ["4"]
    expect second.is_disabled("Push E in")
      and second.is_visible("That would undo the previous move.")

    wait(1s)
    second.click("Push E out")
    expect becomes_true(
      2s,
      () => onlooker.is_visible("Lantern Head · Round 2 of 8 · You're watching"),
    )
    expect not onlooker.is_visible("Point E") and not onlooker.is_visible("Your secret ruler")
  })
}

test "each ruler shows its differences, its exact average and its line" {
  play(() => {
    (code, people) = started([joined("Ann"), joined("Bo")], :lantern_head)
    for push in [out(4), back(3), out(8), out(12)] { take_turn(people, code, push) }
    tab = open_game(people[0], code)
    expect markers(tab) == "2 6 5 4 4 2 6 3 6 4 2 4 3"
    expect tab.texts(css(".ruler-1 > .gaps span")).join(" ") == "4 1 1 0 2 4 3 3 2 2 2 1"
    expect tab.texts(css(".ruler-3 > .gaps span")).join(" ") == "2 2 2 1"
    expect tab.texts(css(".sum")) == [
      "wiggle 25 ÷ 12 = 2 1/12",
      "wiggle 11 ÷ 6 = 1 5/6",
      "wiggle 7 ÷ 4 = 1 3/4",
      "wiggle 7 ÷ 3 = 2 1/3",
    ]

    tab.click(css(".tape.ruler-4"))
    expect tab.texts(css(".marker.checked")) == ["2", "4", "6", "3"]
    expect tab.attribute(css(".measured"), "d") == "M 50 580 450 380 850 180 1250 480"

    tab.click("Point G")
    expect tab.texts(css(".seaward .gain b")) == ["+2", "+2", "+2", "0"]
    expect tab.texts(css(".inland .gain b")) == ["−2", "0", "−2", "0"]
  })
}

test "a player sees their own ruler, and can cover it up" {
  play(() => {
    (code, people) = started([joined("Ann"), joined("Bo")])
    (tab, own) = (open_game(people[1], code), ruler_of(people[1], code))
    expect tab.texts(css(".secret strong")) == [own.title()]
    expect tab.texts(css(".tape.ruler-{own.stride} .holder")) == ["Yours"]
    expect tab.count(css(".marker.checked")) == own.gaps + 1

    tab.click("Cover")
    expect tab.count(css(".secret strong, .holder, .marker.checked, .measured")) == 0
    tab.click("Show")
    expect tab.count(css(".holder")) == 1
  })
}

test "a push is made once, whatever the network does" {
  play(() => {
    (code, people) = started([joined("Ann"), joined("Bo")])
    tab = open_game(people[0], code)
    tab.click("Point A")
    tab.set_network(each(:lost_request(1), :lost_reply(1), :repeat(5s)))
    tab.click("Push A in")
    wait(45s)
    expect board_of(people[1], code).moves.size == 1 and tab.is_visible("You pushed A in.")
  })
}

test "a push that arrives a round late is refused, and the player is told" {
  play(() => {
    (code, people) = started([joined("Ann"), joined("Bo")])
    tab = open_game(people[0], code)
    tab.click("Point A")
    tab.set_network(:late_request(3s))
    tab.click("Push A in")
    for _ in 0..2 { take_turn(people, code, out(6)) }
    expect becomes_true(
      20s,
      () => tab.has_text(css("body"), "The coast has changed since you saw it."),
    )
    wait(10s)
    expect board_of(people[1], code).moves.size == 2
  })
}
