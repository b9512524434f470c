// Setting a game up through the page.
import test_tabs { BrowserTab, css, open_tab }
import server/scenarios { becomes_true, wait }
import ../share/codes
import ./lobby
import ./main { play }
import ./helpers/people { join_by_form, joined }
import ./helpers/refusals { was_removed }
import ./helpers/stages { gathered }
import ./helpers/tabs { open_game }

with scenarios, test_tabs

fn seated(tab: BrowserTab) -> List<Text> { tab.texts(css(".taken > div")) }

test "a host picks a shore, and a newcomer signs up at its link and sits down" {
  play(() => {
    ann = joined("Ann").open_tab("/")
    ann.click("The Teeth")
    ann.click("Create game")
    expect ann.title() == "Ann's game · The Teeth" and ann.is_disabled("Deal rulers and start")
    ann.click("Copy link")
    expect (ann.copied() else never).ends_with(ann.address())

    bo = open_tab(ann.address(), browser: "phone")
    join_by_form(bo, "Bo")
    bo.click("Take a seat")
    expect bo.is_visible("Waiting for Ann to start.") and not bo.is_visible("Deal rulers and start")
    expect becomes_true(2s, () => seated(ann) == ["Ann (you)", "Bo"])

    wait(1s)
    ann.click("Add a computer player")
    ann.click("Remove Bo")
    ann.click("Remove")
    expect seated(ann) == ["Ann (you)", "Gull"] and ann.count(css(".free")) == 2
    expect becomes_true(2s, () => seated(bo) == ["Ann", "Gull"])
    expect not bo.is_visible("Take a seat")
  })
}

test "a visitor at a game's link is told that they're invited, and that a name is too long" {
  play(() => {
    tab = open_tab("/games/{gathered([joined("Ann")])}", browser: "phone")
    expect tab.is_visible(
      "You've been invited to a game. Sign in or create an account, and you'll go straight to it."
    )
    tab.click("Create an account")
    tab.type("Email", "bo@example.com")
    tab.type("Name", "b".repeat(31))
    tab.type("Password", "a-password")
    tab.click("Join")
    expect tab.is_visible("Enter a name of up to 30 characters.")
  })
}

test "a computer player who is removed and added again takes the last seat" {
  play(() => {
    ann = joined("Ann")
    tab = open_game(ann, gathered([ann]))
    for _ in 0..3 {
      tab.click("Add a computer player")
      wait(1s)
    }

    expect seated(tab) == ["Ann (you)", "Gull", "Puffin", "Heron"]
    tab.click("Remove Puffin")
    wait(1s)
    tab.click("Add a computer player")
    expect seated(tab) == ["Ann (you)", "Gull", "Heron", "Puffin"]
  })
}

test "if the link can't be copied, the page's whole address works as a game's code" {
  play(() => {
    ann = joined("Ann")
    anns = open_game(ann, gathered([ann]))

    // A browser refuses the clipboard to a click that no person made.
    wait(10s)
    anns.fire_event("Copy link", "click")
    expect anns.is_visible("Your browser wouldn't copy it. Send this page's address instead.")

    bos = joined("Bo").open_tab("/")
    bos.paste("Game code", "https://app.example{anns.address()}")
    bos.click("Find game")
    expect bos.texts(css("h1")) == ["Ann's game"]
  })
}

test "the host chooses a pace, which others see before they take a seat" {
  play(() => {
    pace = each("No clock", "Live (2 minutes)", "Relaxed (48 hours)")
    ann = joined("Ann").open_tab("/")
    expect ann.is_checked("No clock")
    ann.click(pace)
    ann.click("Create game")
    bo = joined("Bo").open_tab(ann.address())
    expect bo.is_visible("Pace: {pace}.") and bo.is_visible("Take a seat")
  })
}

test "the host is asked before a person is removed, who is then told so in place of a seat" {
  play(() => {
    (ann, bo, cy) = (joined("Ann"), joined("Bo"), joined("Cy"))
    address = "/games/{gathered([ann, bo, cy])}"
    (anns, bos, cys) = (ann.open_tab(address), bo.open_tab(address), cy.open_tab(address))
    anns.click("Remove Cy")
    expect anns.is_visible("Remove Cy?")
    anns.click("Let them stay")
    wait(2s)
    expect seated(cys) == ["Ann", "Bo", "Cy (you)"]
    anns.click("Remove Cy")
    anns.click("Remove")
    expect becomes_true(2s, () => cys.is_visible(was_removed))
    expect seated(cys) == ["Ann", "Bo"] and not cys.is_visible("Take a seat")

    wait(1s)
    bos.click("Leave")
    expect not bos.is_visible(was_removed)
    wait(1s)
    bos.click("Take a seat")
    for button in [
      "Add a computer player",
      "Remove Gull",
      "Add a computer player",
      "Add a computer player",
    ] {
      wait(1s)
      anns.click(button)
    }

    // He isn't told that it's full, as if a seat might come free.
    expect becomes_true(2s, () => seated(cys) == ["Ann", "Bo", "Gull", "Puffin"])
    expect cys.is_visible(was_removed)
  })
}

test "if someone leaves while the host is asked about removing them, nobody is removed" {
  play(() => {
    (ann, bo, cy) = (joined("Ann"), joined("Bo"), joined("Cy"))
    code = gathered([ann, bo, cy])
    tab = ann.open_tab("/games/{code}")
    tab.click("Remove Bo")
    bo.send(Server.lobby.leave(code))
    wait(2s)
    expect not tab.is_visible("Let them stay")
    bo.send(Server.lobby.join(code))
    expect becomes_true(2s, () => seated(tab) == ["Ann (you)", "Cy", "Bo"])
  })
}

test "a friend types the code, and is told if it's wrong" {
  play(() => {
    code = gathered([joined("Ann")])
    bo = joined("Bo").open_tab("/")
    bo.type("Game code", "abc")
    bo.click("Find game")
    expect bo.is_visible("A code has eight letters and digits.")
    bo.type("Game code", "2222 2222")
    bo.click("Find game")
    expect bo.is_visible("There's no game with that code.")

    bo.click("Go to your games")
    bo.type("Game code", codes.spaced(code).lower_ascii())
    bo.click("Find game")
    expect bo.is_visible(codes.spaced(code)) and seated(bo) == ["Ann"]
  })
}

test "someone who just misses the last seat is told so" {
  play(() => {
    code = gathered([joined("Ann"), joined("Bo"), joined("Cy")])
    (di, ed) = (joined("Di"), joined("Ed").open_tab("/games/{code}"))
    ed.set_network(:late_request(2s))
    ed.click("Take a seat")
    di.send(Server.lobby.join(code))
    expect becomes_true(10s, () => ed.is_visible("This game is full, but you can stay and watch."))
    expect seated(ed) == ["Ann", "Bo", "Cy", "Di"]
  })
}

test "the host is asked before a game is called off, and a guest isn't offered that" {
  play(() => {
    (ann, bo) = (joined("Ann"), joined("Bo"))
    address = "/games/{gathered([ann, bo])}"
    (host, guest) = (ann.open_tab(address), bo.open_tab(address))
    expect not guest.is_visible("Call off this game")
    host.click("Call off this game")
    host.click("Keep playing")
    expect guest.is_visible("Leave")
    host.click("Call off this game")
    host.click("Call it off")
    expect becomes_true(2s, () => guest.is_visible("This game was called off"))
  })
}
