// The end of a game, through the page. Every figure here was worked out by hand.
import test_tabs { css }
import server/scenarios { becomes_true, wait }
import ./main { play }
import ./turns
import ./helpers/moves { guess_holders }
import ./helpers/people { joined, name_of }
import ./helpers/stages { finished, game_of_four, started_in_order }
import ./helpers/tabs { column, markers, open_game }

with scenarios, test_tabs

test "the last guess brings everyone the scores, with the winner first" {
  play(() => {
    (code, holders) = game_of_four()
    names = holders.map(it => name_of(it))
    (winner, loser) = (open_game(holders[0], code), open_game(holders[2], code))
    guess_holders(holders[0], code, holders, [0, 2, 3, 4])
    guess_holders(holders[1], code, holders, [1, 0, 4, 3])
    guess_holders(holders[2], code, holders, [2, 1, 0, 1])
    wait(2s)
    expect not loser.is_visible("Scores")
    guess_holders(holders[3], code, holders, [2, 2, 2, 0])

    expect becomes_true(
      2s,
      () => winner.is_visible("You win!") and loser.is_visible("{names[0]} wins"),
    )
    expect loser.texts(css(".player strong")) == [names[0], names[3], names[1], "You"]
    expect column(loser, 3) == ["Ruler 1", "Ruler 4", "Ruler 2", "Ruler 3"]
    expect column(loser, 4) == ["2 1/12", "2 1/3", "1 5/6", "1 3/4"]
    expect column(loser, 5) == ["4", "6", "2", "0"]
    expect column(loser, 6) == ["9", "3", "3", "0"]
    expect column(loser, 2) == ["13", "9", "5", "0"]
    expect loser.texts(css("tbody tr:nth-of-type(2) .guess")).sorted()
      == ["Right: {names[1]}: R2", "Wrong: {names[0]}: R2", "Wrong: You: R2"].sorted()
    expect loser.texts(css(".holder")) == [names[0], names[1], "Yours", names[3]]
  })
}

// A narrow screen has a card for each player, on which a figure's label is drawn in its padding.
test "at every width, a score is under its heading or has room for its label" {
  set_time_limit(3m)
  play(() => {
    tab = open_game(joined("Cy"), finished([joined("Ann"), joined("Bo")], :the_teeth))
    for width in 320..=1280 by 32 {
      tab.resize(width, 900)
      (name, total) = (tab.bounding_boxes(css(".player"))[0], tab.bounding_boxes(css(".total"))[0])
      expect total.x - name.x > 80.0
    }
  })
}

test "players who tie share the win" {
  play(() => {
    (code, holders) = game_of_four()
    guess_holders(holders[0], code, holders, [0, 3, 2, 2])
    guess_holders(holders[1], code, holders, [3, 0, 1, 1])
    guess_holders(holders[2], code, holders, [1, 2, 0, 1])
    guess_holders(holders[3], code, holders, [2, 1, 1, 0])
    tab = open_game(holders[3], code)
    expect tab.texts(css("h1")) == ["You and {name_of(holders[2])} share the win"]
    expect column(tab, 2) == ["6", "6", "4", "2"] and tab.count(css(".player .badge")) == 2
  })
}

test "someone who forfeited scores nothing, and it counts as finished in their record" {
  play(() => {
    (code, holders) = game_of_four()
    names = holders.map(it => name_of(it))
    holders[3].send(Server.turns.resign(code))
    home = holders[3].open_tab("/")
    expect home.texts(css(".game .badge")) == ["Forfeited"] and home.count(css(".waiting")) == 0
    guess_holders(holders[0], code, holders, [0, 3, 2, 4])
    guess_holders(holders[1], code, holders, [1, 0, 1, 4])
    guess_holders(holders[2], code, holders, [2, 1, 0, 1])
    wait(3s)

    tab = open_game(holders[3], code)
    expect tab.texts(css("h1")) == ["{names[1]} wins"] and column(tab, 2) == ["8", "7", "0", "0"]
    expect tab.has_text(css(".player", showing: "You"), "Forfeited")
    expect tab.texts(css(".player .badge")) == ["Winner", "Forfeited"]
    expect tab.texts(css(".player strong")) == [names[1], names[0], names[2], "You"]
    expect column(tab, 7).count(it => it.starts_with("Stand-in:")) == 1
    expect home.texts(css(".stats dd")) == ["1", "0", "0 of 0"]
    expect column(home, 3) == ["Forfeited"] and column(home, 4) == ["0"]
    expect holders[1].open_tab("/").texts(css(".stats dd")) == ["1", "1", "2 of 3"]
  })
}

test "if every seat forfeited, nobody wins" {
  play(() => {
    (code, people) = started_in_order([joined("Ann"), joined("Bo")])
    for person in people { person.send(Server.turns.resign(code)) }
    wait(30s)
    tab = open_game(people[0], code)
    expect tab.texts(css("h1")) == ["Nobody wins"] and column(tab, 2) == ["0", "0"]
    expect tab.texts(css(".player .badge")) == ["Forfeited", "Forfeited"]
  })
}

test "the replay shows the coast after any move, and leaves the scores alone" {
  play(() => {
    (code, holders) = game_of_four()
    for place, holder in holders {
      guess_holders(holder, code, holders, List.filled_by(4, at => if at == place {
        0
      } else {
        at + 1
      }))
    }

    tab = open_game(holders[0], code)
    expect markers(tab) == "2 6 5 4 4 2 6 3 6 4 2 4 3"
    tab.type("Moves made", "2")
    expect markers(tab) == "2 6 5 4 4 2 6 3 5 4 2 4 2"
      and tab.has_text(css(".replay"), "Move 2 of 32")
    expect tab.texts(css(".sum"))[3] == "wiggle 6 ÷ 3 = 2" and column(tab, 4)[0] == "2 1/3"

    tab.type("Moves made", "32")
    tab.click("Replay")
    expect markers(tab) == "2 6 5 5 3 2 6 3 5 4 2 4 2"
    wait(1m)
    expect markers(tab) == "2 6 5 4 4 2 6 3 6 4 2 4 3" and tab.is_visible("Replay")
  })
}
