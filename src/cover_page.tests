// Covering a player's secrets up, for playing in one room.
import test_tabs { BrowserTab, css }
import server/scenarios { becomes_true, wait }
import ./account { joined, sign_in_by_form }
import ./board { guessing, ruler_of }
import ./main { play }
import ./play_page { open_game }
import ./turns { play_out, started }

with scenarios, test_tabs

fn is_covered(tab: BrowserTab) -> Bool {
  tab.is_visible("Covered up")
    and tab.count(css(".secret strong, .holder, .marker.checked, .measured, .rival, .locked")) == 0
}

fn ruler_shown(tab: BrowserTab) -> Text { tab.texts(css(".secret strong")).join("") }

test "Cover lasts in all of a player's games, until they press Show or sign out" {
  play(() => {
    (ann, bo) = (joined("Ann"), joined("Bo"))
    (code, _) = started([ann, bo])
    var tab = open_game(ann, code)
    tab.click("Cover")
    tab.reload()
    expect is_covered(tab)
    tab.click("How to play")
    tab.back()
    expect is_covered(tab)
    tab.close()
    tab = open_game(ann, code)
    expect is_covered(tab)
    (next, _) = started([ann, bo])
    tab.visit("/games/{next}")
    expect is_covered(tab)

    tab.click("Show")
    tab.reload()
    expect ruler_shown(tab) == ruler_of(ann, next).title()

    tab.click("Cover")
    tab.click("Your account")
    tab.click("Sign out")
    sign_in_by_form(tab, "Bo", "a-password")
    tab.visit("/games/{next}")
    expect ruler_shown(tab) == ruler_of(bo, next).title()
  })
}

test "Cover hides a player's guesses and keeps them, and the results show in full" {
  play(() => {
    (ann, bo) = (joined("Ann"), joined("Bo"))
    (code, _) = started([ann, bo])
    play_out([ann, bo], code)
    (tab, anns, bos) = (open_game(ann, code), ruler_of(ann, code), ruler_of(bo, code))
    tab.click("Bo holds ruler {bos.stride}")
    tab.click("Cover")
    expect is_covered(tab) and tab.is_visible("Press Show to make your guesses.")
    tab.reload()
    expect is_covered(tab) and not tab.is_visible("Lock in guesses")
    tab.click("Show")
    expect tab.is_checked("Bo holds ruler {bos.stride}")

    tab.click("Lock in guesses")
    wait(1s)
    tab.click("Cover")
    expect is_covered(tab)
    bo.send(guessing(bo, code))
    expect becomes_true(2s, () => tab.is_visible("Play again"))
    expect tab.texts(css(".tape.ruler-{anns.stride} .holder")) == ["Yours"]
    expect tab.texts(css(".tape.ruler-{bos.stride} .holder")) == ["Bo"]
    expect tab.texts(css(".guess")).has("Right: Bo: R{bos.stride}")
  })
}

test "Cover hides a player's guesses and keeps them on a device that can store nothing" {
  play(() => {
    (ann, bo) = (joined("Ann"), joined("Bo"))
    (code, _) = started([ann, bo])
    play_out([ann, bo], code)
    (tab, bos) = (open_game(ann, code), ruler_of(bo, code))
    tab.set_storage_full(true)
    tab.click("Bo holds ruler {bos.stride}")
    tab.click("Cover")
    expect is_covered(tab)
    tab.hide()
    wait(1m)
    tab.show()
    expect is_covered(tab)
    tab.click("Show")
    expect tab.is_checked("Bo holds ruler {bos.stride}")
    expect ruler_shown(tab) == ruler_of(ann, code).title()
  })
}
