// Resigning through the page.
import test_tabs { css }
import server/scenarios { becomes_true, wait }
import ./main { play, play_with_deals }
import ./turns
import ./helpers/boards { forfeits, ruler_of }
import ./helpers/moves { lantern_head_pushes, play_out, take_turns }
import ./helpers/people { joined, name_of }
import ./helpers/stages { started, started_in_order }
import ./helpers/tabs { column, markers, open_game, shown_as_forfeited }

with scenarios, test_tabs

test "Resign asks first, and the rival then wins alone even with no points" {
  play_with_deals([[3, 4, 1, 2]], () => {
    (ann, bo) = (joined("Ann"), joined("Bo"))
    code = started([ann, bo], :lantern_head)
    take_turns([ann, bo], code, lantern_head_pushes)
    play_out([ann, bo], code)
    (anns, bos) = (open_game(ann, code), open_game(bo, code))
    expect markers(anns) == "2 6 5 4 4 2 6 3 6 4 2 4 3" and anns.is_visible("Resign")
    expect not open_game(joined("Cy"), code).is_visible("Resign")
    ann.send(Server.turns.lock_guesses(code, [none, :one]))
    expect becomes_true(2s, () => not anns.is_visible("Resign"))

    bos.click("Resign")
    bos.click("Keep playing")
    wait(1m)
    expect forfeits(ann, code) == "" and bos.is_visible("Whose ruler is which?")
    bos.click("Resign")
    bos.click("Resign and forfeit")
    expect becomes_true(5s, () => anns.is_visible("You win!") and bos.is_visible("Ann wins"))
    expect column(anns, 2) == ["0", "0"]
    expect anns.texts(css(".player .badge")) == ["Winner", "Forfeited"]
    expect not bos.is_visible("Resign") and bos.is_visible("Play again")
  })
}

test "everyone sees a forfeit and the stand-in's pushes, and whoever forfeited can only watch" {
  play(() => {
    (code, people) = started_in_order([joined("Ann"), joined("Bo")])
    name = name_of(people[0])
    (leaver, stayer) = (open_game(people[0], code), open_game(people[1], code))
    onlooker = open_game(joined("Cy"), code)
    leaver.click("Resign")
    leaver.click("Resign and forfeit")
    expect leaver.texts(css("h1")) == ["Your stand-in is moving"]
    expect becomes_true(3s, () => stayer.is_visible("Your turn"))
    wait(1s)
    for tab in [stayer, onlooker] {
      expect shown_as_forfeited(tab) == [name]
      expect tab.texts(css(".move"))[0].starts_with("{name}'s stand-in pushed ")
    }

    expect shown_as_forfeited(leaver) == ["You"]
    expect leaver.texts(css(".move"))[0].starts_with("Your stand-in pushed ")
    expect leaver.has_text(css(".secret"), ruler_of(people[0], code).title())
    expect not leaver.is_visible("Point A") and not leaver.is_visible("Resign")

    people[1].send(Server.turns.resign(code))
    wait(30s)
    stayer.type("Moves made", "1")
    expect stayer.has_text(css(".replay"), "Move 1 of 16: {name}'s stand-in pushed ")
  })
}
