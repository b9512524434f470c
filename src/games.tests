import test_tabs { BrowserTab, css, open_tab, role }
import server/scenarios { TestClient, becomes_true, wait }
import ../share/rulers { Ruler }
import ./lobby
import ./main { play }
import ./turns
import ./helpers/boards { ruler_of }
import ./helpers/moves { guess_holders, locking_in, out, play_out, take_turn }
import ./helpers/people { join_by_form, joined }
import ./helpers/stages {
  against_computers, game_of_four, gathered, played_out, start_game, started_in_order,
}
import ./helpers/tabs { column }

with scenarios, test_tabs

test "a newcomer has no games until they host one, which nobody else is shown" {
  play(() => {
    tab = open_tab("/")
    join_by_form(tab, "Ann")
    expect tab.is_visible("You have none under way. Host one, or join a friend's.")
    tab.click("Create game")
    tab.click("Games")
    expect tab.texts(css(".game strong, .game .badge")) == ["Just you so far", "Not started"]
    expect joined("Bo").send(Server.games.mine()).is_empty()
  })
}

test "the games that wait for someone come first, and then the most recent" {
  play(() => {
    (shaping, people) = started_in_order([joined("Ann"), joined("Bo")])
    for _ in 0..2 { take_turn(people, shaping, out(6)) }
    guessed = played_out(people)
    people[0].send(locking_in(people[0], guessed))
    wait(1m)
    _ = gathered([people[0], joined("Cy"), joined("Di")])
    people[0].send(Server.lobby.call_off(gathered(people)))

    (first, second) = (people[0].open_tab("/"), people[1].open_tab("/"))
    expect first.texts(css(".game .badge"))
      == ["Your turn, round 2 of 8", "Not started", "Waiting for guesses"]
    expect first.texts(css(".game strong"))[1] == "With Cy and Di"
      and not first.is_visible("Past games")
    expect second.texts(css(".game .badge")) == ["Time to guess", "Round 2 of 8"]

    take_turn(people, shaping, out(0))
    expect becomes_true(2s, () => second.is_visible("Your turn, round 2 of 8"))
  })
}

test "a person's record counts finished games, and not one that was called off" {
  play(() => {
    (code, holders) = game_of_four()
    guess_holders(holders[0], code, holders, [0, 2, 3, 4])
    guess_holders(holders[1], code, holders, [1, 0, 4, 3])
    guess_holders(holders[2], code, holders, [2, 1, 0, 1])
    guess_holders(holders[3], code, holders, [2, 1, 1, 0])
    (stalled, in_turn) = started_in_order(holders)
    wait(24h)
    in_turn[1].send(Server.lobby.call_off(stalled))

    (winner, loser) = (holders[0].open_tab("/"), holders[1].open_tab("/"))
    expect winner.texts(css(".stats dd")) == ["1", "1", "3 of 3"]
    expect column(winner, 3) == ["Called off", "Won"] and column(winner, 4).last() == "13"
    expect loser.texts(css(".stats dd")) == ["1", "0", "1 of 3"]
    expect column(loser, 3) == ["Called off", "Lost"] and column(loser, 4).last() == "5"
  })
}

test "a game that's called off after a forfeit counts in nobody's record" {
  play(() => {
    (code, people) = started_in_order([joined("Ann"), joined("Bo"), joined("Cy")])
    people[1].send(Server.turns.resign(code))
    wait(24h)
    people[2].send(Server.lobby.call_off(code))
    for person in people {
      tab = person.open_tab("/")
      expect tab.texts(css(".stats dd")) == ["0", "0", "0 of 0"]
        and column(tab, 3) == ["Called off"]
    }
  })
}

// Returns the list of games of someone who has called off this many.
fn tab_with_past_games(count: Int) -> BrowserTab {
  ann = joined("Ann")
  for _ in 0..count { ann.send(Server.lobby.call_off(against_computers(ann, 1))) }
  ann.open_tab("/")
}

test "Rows per page stays when all the past games fit on one page" {
  set_time_limit(2m)
  play(() => {
    tab = tab_with_past_games(30)
    expect column(tab, 1).size == 25
    tab.type("Rows per page", "100")
    expect column(tab, 1).size == 30 and tab.is_visible(role(:field, "Rows per page"))
    tab.type("Rows per page", "10")
    expect column(tab, 1).size == 10 and tab.is_visible("1–10 of 30")
    expect tab.texts(css("main nav button")).filter(it => not it.is_empty()) == ["1", "2", "3"]
  })
}

test "whatever number of rows is chosen, any other can be chosen next" {
  set_time_limit(2m)
  count = each(26, 50, 51)
  play(() => {
    tab = tab_with_past_games(count)
    sizes = [10, 25, 50, 100]
    for first in sizes {
      for second in sizes {
        for size in [first, second] {
          tab.type("Rows per page", "{size}")
          expect column(tab, 1).size == min(size, count)
        }
      }
    }
  })
}

test "there's no Rows per page until there's more than the usual page of past games" {
  set_time_limit(2m)
  play(() => {
    tab = tab_with_past_games(25)
    expect column(tab, 1).size == 25 and not tab.is_visible(role(:field, "Rows per page"))
  })
}

fn listed_rulers(person: TestClient) -> List<Ruler?> {
  person.send(Server.games.mine()).map(it => it.my_ruler)
}

test "a player's list has their own ruler from the start of a game until it's over" {
  is_called_off = each(false, true)
  play(() => {
    (ann, bo) = (joined("Ann"), joined("Bo"))
    code = gathered([ann, bo])
    expect listed_rulers(ann) == [none] and listed_rulers(bo) == [none]

    start_game(ann, code)
    (anns, bos) = (ruler_of(ann, code), ruler_of(bo, code))
    expect listed_rulers(ann) == [anns] and listed_rulers(bo) == [bos]
    play_out([ann, bo], code)
    ann.send(locking_in(ann, code))
    expect listed_rulers(ann) == [anns] and listed_rulers(bo) == [bos]

    wait(24h)
    if is_called_off {
      ann.send(Server.lobby.call_off(code))
    } else {
      bo.send(locking_in(bo, code))
    }

    expect listed_rulers(ann) == [none] and listed_rulers(bo) == [none]
  })
}
