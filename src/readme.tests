// The first game that README.md walks a newcomer through.
import test_tabs { css, open_tab }
import server/scenarios { becomes_true, wait }
import ./main { play_with_deals }
import ./helpers/people { join_by_form }

with scenarios, test_tabs

test "a newcomer can follow README.md from the practice to a first game's scores" {
  set_time_limit(2m)
  play_with_deals([[1, 4, 2, 3]], () => {
    tab = open_tab("/")
    expect tab.texts(css(".marker.checked")) == ["6", "3", "2", "4", "6"]
    expect tab.texts(css(".sum"))[2..] == ["wiggle 8 ÷ 4 = 2", "wiggle 6 ÷ 3 = 2"]
    tab.click("Push G out")
    expect tab.texts(css(".sum"))[2..] == ["wiggle 6 ÷ 4 = 1 1/2", "wiggle 6 ÷ 3 = 2"]

    join_by_form(tab, "Ann")
    for button in ["Create game", "Add a computer player", "Deal rulers and start"] {
      tab.click(button)
      wait(1s)
    }

    for letter in ["B", "C", "D", "F", "H", "K", "L", "M"] {
      expect becomes_true(5s, () => tab.is_visible("Your turn"))
      tab.click("Point {letter}")
      direction = if tab.is_disabled("Push {letter} out") { "in" } else { "out" }
      tab.click("Push {letter} {direction}")
    }

    wait(5s)
    tab.click("Gull holds ruler 4")
    tab.click("Lock in guesses")
    expect tab.texts(css(".guess")).has("Right: Gull: R4") and tab.is_visible("Play again")
  })
}
