// The end of a game, through the page. Every figure here was worked out by hand.
import test_tabs { css }
import server/scenarios { TestClient, becomes_true, wait }
import ./lobby
import ./main { play, play_with_deals }
import ./turns
import ./helpers/moves { guess_holders, locking_in }
import ./helpers/people { joined, name_of }
import ./helpers/stages { against_computers, finished, game_of_four, played_out, started_in_order }
import ./helpers/tabs { column, markers, open_game }

with scenarios, test_tabs

test "the last guess brings everyone the scores, with the winner first" {
  play(() => {
    (code, holders) = game_of_four()
    names = holders.map(it => name_of(it))
    (winner, loser) = (open_game(holders[0], code), open_game(holders[2], code))
    guess_holders(holders[0], code, holders, [0, 2, 3, 4])
    guess_holders(holders[1], code, holders, [1, 0, 4, 3])
    guess_holders(holders[2], code, holders, [2, 1, 0, 1])
    wait(2s)
    expect not loser.is_visible("Scores")
    guess_holders(holders[3], code, holders, [2, 2, 2, 0])

    expect becomes_true(
      2s,
      () => winner.is_visible("You win!") and loser.is_visible("{names[0]} wins"),
    )
    expect loser.texts(css(".player strong")) == [names[0], names[3], names[1], "You"]
    expect column(loser, 3) == ["Ruler 1", "Ruler 4", "Ruler 2", "Ruler 3"]
    expect column(loser, 4) == ["2 1/12", "2 1/3", "1 5/6", "1 3/4"]
    expect column(loser, 5) == ["4", "6", "2", "0"]
    expect column(loser, 6) == ["9", "3", "3", "0"]
    expect column(loser, 2) == ["13", "9", "5", "0"]
    expect loser.texts(css("tbody tr:nth-of-type(2) .guess")).sorted()
      == ["Right: {names[1]}: R2", "Wrong: {names[0]}: R2", "Wrong: You: R2"].sorted()
    expect loser.texts(css(".holder")) == [names[0], names[1], "Yours", names[3]]
  })
}

// A narrow screen has a card for each player, on which a figure's label is drawn in its padding.
test "at every width, a score is under its heading or has room for its label" {
  set_time_limit(3m)
  play(() => {
    tab = open_game(joined("Cy"), finished([joined("Ann"), joined("Bo")], :the_teeth))
    for width in 320..=1280 by 32 {
      tab.resize(width, 900)
      (name, total) = (tab.bounding_boxes(css(".player"))[0], tab.bounding_boxes(css(".total"))[0])
      expect total.x - name.x > 80.0
    }
  })
}

test "players who tie share the win" {
  play(() => {
    (code, holders) = game_of_four()
    guess_holders(holders[0], code, holders, [0, 3, 2, 2])
    guess_holders(holders[1], code, holders, [3, 0, 1, 1])
    guess_holders(holders[2], code, holders, [1, 2, 0, 1])
    guess_holders(holders[3], code, holders, [2, 1, 1, 0])
    tab = open_game(holders[3], code)
    expect tab.texts(css("h1")) == ["You and {name_of(holders[2])} share the win"]
    expect column(tab, 2) == ["6", "6", "4", "2"] and tab.count(css(".player .badge")) == 2
  })
}

test "someone who forfeited scores nothing, and it counts as finished in their record" {
  play(() => {
    (code, holders) = game_of_four()
    names = holders.map(it => name_of(it))
    holders[3].send(Server.turns.resign(code))
    home = holders[3].open_tab("/")
    expect home.texts(css(".game .badge")) == ["Forfeited"] and home.count(css(".waiting")) == 0
    guess_holders(holders[0], code, holders, [0, 3, 2, 4])
    guess_holders(holders[1], code, holders, [1, 0, 1, 4])
    guess_holders(holders[2], code, holders, [2, 1, 0, 1])
    wait(3s)

    tab = open_game(holders[3], code)
    expect tab.texts(css("h1")) == ["{names[1]} wins"] and column(tab, 2) == ["8", "7", "0", "0"]
    expect tab.has_text(css(".player", showing: "You"), "Forfeited")
    expect tab.texts(css(".player .badge")) == ["Winner", "Forfeited"]
    expect tab.texts(css(".player strong")) == [names[1], names[0], names[2], "You"]
    expect column(tab, 7).count(it => it.starts_with("Stand-in:")) == 1
    expect home.texts(css(".stats dd")) == ["1", "0", "0 of 0"]
    expect column(home, 3) == ["Forfeited"] and column(home, 4) == ["0"]
    expect holders[1].open_tab("/").texts(css(".stats dd")) == ["1", "1", "2 of 3"]
  })
}

test "if every seat forfeited, nobody wins" {
  play(() => {
    (code, people) = started_in_order([joined("Ann"), joined("Bo")])
    for person in people { person.send(Server.turns.resign(code)) }
    wait(30s)
    tab = open_game(people[0], code)
    expect tab.texts(css("h1")) == ["Nobody wins"] and column(tab, 2) == ["0", "0"]
    expect tab.texts(css(".player .badge")) == ["Forfeited", "Forfeited"]
  })
}

test "the replay shows the coast after any move, and leaves the scores alone" {
  play(() => {
    (code, holders) = game_of_four()
    for place, holder in holders {
      guess_holders(holder, code, holders, List.filled_by(4, at => if at == place {
        0
      } else {
        at + 1
      }))
    }

    tab = open_game(holders[0], code)
    expect markers(tab) == "2 6 5 4 4 2 6 3 6 4 2 4 3"
    tab.type("Moves made", "2")
    expect markers(tab) == "2 6 5 4 4 2 6 3 5 4 2 4 2"
      and tab.has_text(css(".replay"), "Move 2 of 32")
    expect tab.texts(css(".sum"))[3] == "wiggle 6 ÷ 3 = 2" and column(tab, 4)[0] == "2 1/3"

    tab.type("Moves made", "32")
    tab.click("Replay")
    expect markers(tab) == "2 6 5 5 3 2 6 3 5 4 2 4 2"
    wait(1m)
    expect markers(tab) == "2 6 5 4 4 2 6 3 6 4 2 4 3" and tab.is_visible("Replay")
  })
}

// Ann, Bo and Cy hold rulers 3, 1 and 2, and leave Long Strand as it was. All their guesses are
// wrong.
fn play_three_way_tie(scene: fn(Str, [TestClient])) {
  play_with_deals([[3, 1, 2, 4]], first_seat: 1, () => {
    people = [joined("Ann"), joined("Bo"), joined("Cy")]
    code = played_out(people)
    for person in people { person.send(locking_in(person, code, 2)) }
    scene(code, people)
  })
}

test "when three share the win, the viewer is named first, and the first seat's ruler is laid" {
  play_three_way_tie((code, people) => {
    (bos, onlookers) = (open_game(people[1], code), open_game(joined("Di"), code))
    expect bos.texts(css("h1")) == ["You, Ann and Cy share the win"]
    expect onlookers.texts(css("h1")) == ["Ann, Bo and Cy share the win"]
    for tab in [bos, onlookers] {
      expect column(tab, 2) == ["2", "2", "2"]
      expect tab.texts(css(".tape[aria-pressed=true] .holder")) == ["Ann"]
      expect tab.count(css(".chart.ruler-3 .measured")) == 1
    }
  })
}

test "the replay goes back to before the first move, and stays where it's paused" {
  play_three_way_tie((code, people) => {
    tab = open_game(people[1], code)
    tab.type("Moves made", "0")
    expect tab.is_visible("The shore before anyone moved.")
    tab.click("Replay")
    wait(2s)
    tab.click("Pause")
    wait(1m)
    expect tab.has_text(css(".replay"), "Move 2 of 24")
    expect tab.texts(css(".replay button")) == ["Replay"]
  })
}

test "a game that was called off shows its coast, with no ruler laid on it" {
  play(() => {
    flo = joined("Flo")
    flo.send(Server.lobby.call_off(against_computers(flo, 1, :the_teeth)))
    tab = flo.open_tab("/")
    tab.click(css("tbody a", text: "The Teeth"))
    expect tab.texts(css("h1")) == ["This game was called off"]
    expect tab.has_text(css("main"), "Nobody scored, and the rulers stay secret.")
    expect markers(tab) == "2 4 2 5 6 3 4 2 6 6 3 2 4"
    expect tab.count(css(".measured, .marker.checked, .tape")) == 0
  })
}
