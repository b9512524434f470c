// Setting a game up through the page.
import test_tabs { BrowserTab, css, open_tab }
import server/scenarios { becomes_true, wait }
import ../share/codes
import ./account { join_by_form, joined }
import ./lobby { gathered }
import ./main { play }

with scenarios, test_tabs

fn seated(tab: BrowserTab) -> List<Text> { tab.texts(css(".taken > div")) }

test "a host picks a shore, and a newcomer signs up at its link and sits down" {
  play(() => {
    ann = joined("Ann").open_tab("/")
    ann.click("The Teeth")
    ann.click("Create game")
    expect ann.title() == "Ann's game · The Teeth" and ann.is_disabled("Deal rulers and start")
    ann.click("Copy link")
    expect (ann.copied() else never).ends_with(ann.address())

    bo = open_tab(ann.address(), browser: "phone")
    join_by_form(bo, "Bo")
    bo.click("Take a seat")
    expect bo.is_visible("Waiting for Ann to start.") and not bo.is_visible("Deal rulers and start")
    expect becomes_true(2s, () => seated(ann) == ["Ann (you)", "Bo"])

    wait(1s)
    ann.click("Add a computer player")
    ann.click("Remove Bo")
    expect seated(ann) == ["Ann (you)", "Gull"] and ann.count(css(".free")) == 2
    expect becomes_true(2s, () => seated(bo) == ["Ann", "Gull"])
    expect not bo.is_visible("Take a seat")
  })
}

test "a friend types the code, and is told if it's wrong" {
  play(() => {
    code = gathered([joined("Ann")])
    bo = joined("Bo").open_tab("/")
    bo.type("Game code", "abc")
    bo.click("Find game")
    expect bo.is_visible("A code has eight letters and digits.")
    bo.type("Game code", "2222 2222")
    bo.click("Find game")
    expect bo.is_visible("There's no game with that code.")

    bo.click("Go to your games")
    bo.type("Game code", codes.spaced(code).lower_ascii())
    bo.click("Find game")
    expect bo.is_visible(codes.spaced(code)) and seated(bo) == ["Ann"]
  })
}

test "someone who just misses the last seat is told so" {
  play(() => {
    code = gathered([joined("Ann"), joined("Bo"), joined("Cy")])
    (di, ed) = (joined("Di"), joined("Ed").open_tab("/games/{code}"))
    ed.set_network(:late_request(2s))
    ed.click("Take a seat")
    di.send(Server.lobby.join(code))
    expect becomes_true(10s, () => ed.is_visible("This game is full, but you can stay and watch."))
    expect seated(ed) == ["Ann", "Bo", "Cy", "Di"]
  })
}

test "the host is asked before a game is called off, and a guest isn't offered that" {
  play(() => {
    (ann, bo) = (joined("Ann"), joined("Bo"))
    address = "/games/{gathered([ann, bo])}"
    (host, guest) = (ann.open_tab(address), bo.open_tab(address))
    expect not guest.is_visible("Call off this game")
    host.click("Call off this game")
    host.click("Keep playing")
    expect guest.is_visible("Leave")
    host.click("Call off this game")
    host.click("Call it off")
    expect becomes_true(2s, () => guest.is_visible("This game was called off"))
  })
}
