import test_tabs { css, open_tab }
import server/scenarios
import ./account { join_by_form, joined }
import ./main { play }

with scenarios

test "a newcomer hosts a game, which nobody else is shown" with test_tabs {
  play(() => {
    tab = open_tab("/")
    join_by_form(tab, "Ann")
    tab.click("Create game")
    tab.click("Games")
    expect tab.count(css("main li")) == 1
    expect joined("Bo").send(Server.games.mine()).is_empty()
  })
}
