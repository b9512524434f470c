// These tests break each rule and invariant on purpose. The mutations never do, so nothing else
// would notice if one were weakened or removed. Each names the rule that has to object, or a
// neighbor could hide that.
import ../share/coast { Push }
import ../share/rulers { Ruler }
import ../share/shores { Shore }
import ./game { Player }
import ./game_rules { autoplay_id }

const ann = Player.person("ann")
const bo = Player.person("bo")
const cy = Player.person("cy")
const gull = Player.computer(:gull)

fn gathering() -> Game { Game("ann", :long_strand, Moment.epoch()).with_player(bo) }
fn started() -> Game { Game { ..gathering(), first_seat: 0 } }
fn played_out() -> Game { Game { ..started(), moves: List.filled(16, out) } }

// Ann holds ruler 1, and Bo ruler 2.
fn deal() -> Private<Deal> {
  Private("CODE", Deal { rulers: [:one, :two, :three, :four] })
}

// Returns the first rule that `user_id` breaks by this edit to a State that has one game.
fn edit_breaks(
  user_id: Str,
  saved: Game,
  make_edit: fn(edit State),
  later: Duration = 0s,
) -> Text? {
  var before = State {}
  before.games.insert("CODE", saved)
  if saved.first_seat is not none { before.deals.insert("CODE", deal()) }
  change_breaks(user_id, before, make_edit, later: later)
}

// The same for any State.
fn change_breaks(
  user_id: Str,
  before: State,
  make_edit: fn(edit State),
  later: Duration = 0s,
) -> Text? {
  var after = copy before, tx = saved_state.fake_tx(user_id, Moment.epoch() + later)
  make_edit(edit after)
  saved_state.run_rules(before, after, edit tx)
  tx.broken_rule.map(broken => "{broken.text()}")
}

// The same for replacing the one game, which is dealt if that starts it.
fn breaks(user_id: Str, before: Game, after: Game, later: Duration = 0s) -> Text? {
  edit_breaks(user_id, before, db => {
    db.save_game("CODE", after, Moment.epoch() + later)
    if before.first_seat is none and after.first_seat is not none { db.deals.put("CODE", deal()) }
  }, later: later)
}

test "nobody sets someone else's name" {
  expect edit_breaks("ann", gathering(), db => db.names.put("ann", "Ann")) is none
  expect edit_breaks("bo", gathering(), db => db.names.put("ann", "Ann"))
    == "nobody sets someone else's name"
}

test "a game begins with nobody but its host, and keeps its host, shore and pace" {
  rule = "a game begins with nobody but its host, and keeps its host, shore and pace"
  anns_game = Game("ann", :the_teeth, Moment.epoch())
  expect edit_breaks("ann", gathering(), db => db.games.put("NEW", anns_game)) is none
  expect edit_breaks("bo", gathering(), db => db.games.put("NEW", anns_game)) == rule
  for created in [
    gathering(),
    Game { ..anns_game, first_seat: 0 },
    Game { ..anns_game, shore: :long_strand },
    Game { ..anns_game, moves: [out] },
    Game { ..anns_game, locked: [0] },
    barring(anns_game, "bo"),
    anns_game.after_forfeits([1]),
    Game { ..anns_game, deadline: Moment.epoch() },
    Game { ..anns_game, stand_in_moves: [0] },
  ] {
    expect edit_breaks("ann", gathering(), db => db.games.put("NEW", created)) == rule
  }

  expect edit_breaks("ann", gathering(), db => db.games.remove("CODE")) == rule
  expect breaks("bo", gathering(), Game { ..gathering(), host_id: "bo" }) == rule
  expect breaks("ann", gathering(), Game { ..gathering(), shore: :the_teeth }) == rule
  expect breaks("ann", gathering(), Game { ..gathering(), pace: :live }) == rule
}

// Returns the first rule that's broken by adding games that `host_id` hosts to Ann's one.
fn hosting_breaks(host_id: Str, count: Int, later: Duration) -> Text? {
  created = Game(host_id, :the_teeth, Moment.epoch() + later)
  edit_breaks(host_id, gathering(), db => {
    for number in 0..count { db.games.put("NEW{number}", created) }
  }, later: later)
}

test "nobody creates over 200 games in a day" {
  rule = "nobody creates over 200 games in a day"
  expect hosting_breaks("ann", 199, 0s) is none
  expect hosting_breaks("ann", 200, each(0s, 24h - 1ms)) == rule
  expect hosting_breaks("ann", 200, 24h) is none
  expect hosting_breaks("bo", 200, 0s) is none
  expect hosting_breaks("bo", 201, 0s) == rule
}

test "seats change only before the start, and by consent" {
  rule = "seats change only before the start, and by consent"
  expect breaks("cy", gathering(), gathering().with_player(cy)) is none
  expect breaks("ann", gathering(), gathering().with_player(cy)) == rule
  expect breaks("bo", gathering(), gathering().without_player(bo)) is none
  expect breaks("ann", gathering(), gathering().after_removing(bo)) is none
  expect breaks("bo", gathering(), gathering().without_player(ann)) == rule
  expect breaks("ann", gathering(), gathering().with_player(gull)) is none
  expect breaks("bo", gathering(), gathering().with_player(gull)) == rule
  expect breaks("cy", started(), started().with_player(cy)) == rule
  expect breaks("ann", started(), Game { ..started(), players: [bo, ann] }) == rule
}

fn barring(saved: Game, id: Text) -> Game { Game { ..saved, removed: Set.of([id]) } }

test "a game remembers exactly whom its host removed" {
  rule = "a game remembers exactly whom its host removed"
  alone = gathering().without_player(bo)
  expect breaks("ann", gathering(), barring(alone, "bo")) is none
  expect breaks("ann", gathering(), alone) == rule
  expect breaks(each("ann", "bo"), barring(alone, "bo"), alone) == rule
  expect breaks("bo", barring(alone, "bo"), gathering()) == rule

  // Nobody is barred for leaving, or before they've sat down.
  expect breaks("bo", gathering(), barring(alone, "bo")) == rule
  expect breaks("ann", alone, barring(alone, "bo")) == rule
  expect breaks("ann", started(), barring(started(), each("bo", "cy"))) == rule
  expect breaks("ann", gathering().with_player(gull), gathering()) is none
}

test "only the host starts a game" {
  rule = "only the host starts a game"
  expect breaks("ann", gathering(), started()) is none
  expect breaks("bo", gathering(), started()) == rule
  expect breaks("ann", gathering().without_player(bo), started().without_player(bo)) == rule
  expect breaks("ann", started(), Game { ..started(), first_seat: each(none, some(1)) }) == rule
}

const out = Push { point: 4, direction: :seaward }
const back = Push { point: 4, direction: :inland }

// Makes a move without any of the mutation's checks.
fn forced(saved: Game, push: Push) -> Game {
  Game { ..saved, coast: coast.pushed(saved.coast, push) else never, moves: saved.moves + [push] }
}

test "the coast changes only by one recorded push at a time" {
  rule = "the coast changes only by one recorded push at a time"
  moved = forced(started(), out)
  expect breaks("ann", started(), moved) is none
  expect breaks("ann", started(), Game { ..moved, moves: [] }) == rule
  expect breaks("ann", started(), Game { ..moved, coast: started().coast }) == rule
  expect breaks("ann", started(), Game { ..moved, moves: [back] }) == rule
  expect breaks("ann", started(), forced(moved, out)) == rule
  expect breaks(each("ann", "bo"), moved, started()) == rule
}

test "only the player whose turn it is can move" {
  rule = "only the player whose turn it is can move"
  moved = forced(started(), out)
  expect breaks(each("bo", "cy", "", autoplay_id), started(), moved) == rule
  expect breaks("ann", moved, forced(moved, out)) == rule
  expect breaks("ann", gathering(), forced(gathering(), out)) == rule

  gulls_turn = Game { ..moved, players: [ann, gull] }
  expect breaks(autoplay_id, gulls_turn, forced(gulls_turn, out)) is none
  expect breaks(each("ann", ""), gulls_turn, forced(gulls_turn, out)) == rule
}

fn marked(saved: Game) -> Game {
  Game { ..saved, stand_in_moves: saved.stand_in_moves + [saved.moves.size - 1] }
}

test "once someone has forfeited, only their stand-in moves or guesses for them" {
  resigned = started().after_forfeits([0])
  expect breaks(autoplay_id, resigned, marked(forced(resigned, out))) is none
  expect breaks(each("ann", "bo", ""), resigned, marked(forced(resigned, out)))
    == "only the player whose turn it is can move"
  expect lock_breaks(autoplay_id, played_out().after_forfeits([1])) is none
  expect lock_breaks(each("ann", "bo", ""), played_out().after_forfeits([1]))
    == "a player saves their own guesses, once, after the last round"
}

test "a move is marked exactly when a stand-in made it" {
  rule = "a move is marked exactly when a stand-in made it"
  (resigned, moved) = (started().after_forfeits([0]), forced(started(), out))
  expect breaks(autoplay_id, resigned, forced(resigned, out)) == rule
  expect breaks("ann", started(), marked(moved)) == rule
  expect breaks("ann", moved, marked(moved)) == rule
  expect breaks("ann", marked(moved), moved) == rule

  gulls_turn = Game { ..moved, players: [ann, gull] }
  expect breaks(autoplay_id, gulls_turn, marked(forced(gulls_turn, out))) == rule
}

const forfeit_rule = "a person forfeits just as the rules say, and for good"

test "a person resigns only for themselves, in a game under way, and for good" {
  saved = each(started(), played_out())
  expect breaks("bo", saved, saved.after_forfeits([1])) is none
  expect breaks(each("ann", "cy", "", autoplay_id), saved, saved.after_forfeits([1]), later: 100h)
    == forfeit_rule
  expect breaks("bo", saved.after_forfeits([1]), saved) == forfeit_rule
  expect breaks("bo", gathering(), gathering().after_forfeits([1])) == forfeit_rule
  expect breaks("ann", started(), forced(started(), out).after_forfeits([0])) == forfeit_rule

  locked = Game { ..played_out(), locked: [1] }
  expect breaks("bo", locked, locked.after_forfeits([1])) == forfeit_rule
}

// The game as a Live one, whose deadline is two minutes on.
fn live(saved: Game) -> Game { due_in(Game { ..saved, pace: :live }, 2m) }

fn due_in(saved: Game, time: Duration) -> Game { Game { ..saved, deadline: Moment.epoch() + time } }

test "only the start or a push sets a deadline, by the game's pace" {
  rule = "only the start or a push sets a deadline, by the game's pace"
  (waiting, running) = (Game { ..gathering(), pace: :live }, live(started()))
  expect breaks("ann", waiting, running) is none
  expect breaks("ann", waiting, Game { ..running, deadline: none }) == rule
  expect breaks("ann", gathering(), due_in(started(), 2m)) == rule
  expect breaks("ann", running, due_in(forced(running, out), 3m), later: 1m) is none
  expect breaks("ann", running, due_in(forced(running, out), each(2m, 4m)), later: 1m) == rule
  expect breaks("bo", running, due_in(running.after_forfeits([1]), 3m), later: 1m) == rule
}

test "a game has a deadline exactly if it has a clock and has started" {
  saved = each(Game { ..started(), pace: :live }, due_in(started(), 2m))
  expect breaks("bo", saved, saved.after_forfeits([1]))
    == "a game has a deadline exactly if it has a clock and has started"
}

// The game once a stand-in has pushed at that time.
fn stood_in(saved: Game, later: Duration) -> Game { due_in(marked(forced(saved, out)), later + 2m) }

test "from the deadline on only a stand-in moves, and nobody guesses until they've forfeited" {
  (rule, saved) = ("only the player whose turn it is can move", live(started()))
  expect breaks(autoplay_id, saved, stood_in(saved, 2m), later: 2m) is none
  expect breaks(autoplay_id, saved, stood_in(saved, 2m - 1ms), later: 2m - 1ms) == rule
  expect breaks(each("ann", "bo", ""), saved, stood_in(saved, 2m), later: 2m) == rule
  expect lock_breaks("bo", due_in(live(played_out()), 1ms)) is none
  expect lock_breaks(each("bo", autoplay_id), due_in(live(played_out()), 0s))
    == "a player saves their own guesses, once, after the last round"
}

test "a person forfeits for a second missed turn in a row, and for no other" {
  third_move = live(Game { ..started(), moves: [out, out] })
  (hers, his) =
    (Game { ..third_move, stand_in_moves: [0] }, Game { ..third_move, stand_in_moves: [1] })
  expect breaks(autoplay_id, hers, stood_in(hers, 2m).after_forfeits([0]), later: 2m) is none
  expect breaks(autoplay_id, hers, stood_in(hers, 2m), later: 2m) == forfeit_rule
  expect breaks(autoplay_id, hers, stood_in(hers, 2m).after_forfeits([0, 1]), later: 2m)
    == forfeit_rule
  expect breaks(autoplay_id, his, stood_in(his, 2m).after_forfeits([0]), later: 2m) == forfeit_rule
}

test "only a person who hasn't locked in forfeits at the deadline for guesses" {
  saved = live(played_out())
  expect breaks(autoplay_id, saved, saved.after_forfeits([0, 1]), later: 2m) is none
  expect breaks(autoplay_id, saved, saved.after_forfeits([1]), later: 2m - 1ms) == forfeit_rule
  other = each(Game { ..saved, locked: [1] }, Game { ..saved, players: [ann, gull] })
  expect breaks(autoplay_id, other, other.after_forfeits([1]), later: 2m) == forfeit_rule
}

test "nobody undoes the previous move" {
  moved = forced(started(), out)
  expect breaks("bo", moved, forced(moved, out)) is none
  expect breaks("bo", moved, forced(moved, back)) == "nobody undoes the previous move"
}

// Returns the first rule that `user_id` breaks by locking in guesses for Bo.
fn lock_breaks(
  user_id: Str,
  saved: Game,
  guesses: Guesses = Guesses { rulers: [:one, none] },
) -> Text? {
  edit_breaks(user_id, saved, db => db.lock_guesses("CODE", saved, 1, guesses, Moment.epoch()))
}

test "a player saves their own guesses, once, after the last round" {
  rule = "a player saves their own guesses, once, after the last round"
  expect lock_breaks("bo", played_out()) is none
  expect lock_breaks(each("ann", "cy", "", autoplay_id), played_out()) == rule
  against_gull = Game { ..played_out(), players: [ann, gull] }
  expect lock_breaks(autoplay_id, against_gull) is none
  expect lock_breaks(each("ann", ""), against_gull) == rule
  expect lock_breaks("bo", Game { ..started(), moves: List.filled(15, out) }) == rule

  guesses = Private("CODE", Guesses { rulers: [:one, none] })
  locked = Game { ..played_out(), locked: [1] }
  expect edit_breaks("ann", played_out(), db => db.guesses.put(("CODE", 1), guesses)) == rule
  expect edit_breaks("bo", locked, db => db.guesses.put(("CODE", 1), guesses)) == rule
}

test "a seat is locked only by its player's guesses, and stays locked" {
  rule = "a seat is locked only by its player's guesses, and stays locked"
  locked = Game { ..played_out(), locked: [1] }
  expect breaks(each("ann", "bo"), played_out(), locked) == rule
  expect breaks(each("ann", "bo"), locked, played_out()) == rule
}

test "a game's time is when something last happened in it" {
  rule = "a game's time is when something last happened in it"
  (now, joined) = (Moment.epoch() + 5h, gathering().with_player(cy))
  created = Game("cy", :the_teeth, now)
  for wrong in [Moment.epoch(), now - 24h, now - 1ms, now + 1ms] {
    expect edit_breaks("cy", gathering(), db => db.save_game("CODE", joined, wrong), later: 5h)
      == rule
    expect edit_breaks("cy", gathering(), db => db.save_game("NEW", created, wrong), later: 5h)
      == rule
  }

  expect breaks("cy", gathering(), joined, later: 5h) is none
  expect edit_breaks("cy", gathering(), db => db.save_game("NEW", created, now), later: 5h) is none
  expect breaks(each("ann", "bo"), started(), started(), later: 5h) == rule
}

// Returns whoever can call the game off after that long.
fn callers(saved: Game, later: Duration) -> Text {
  rule = "a game is only called off by a player who may"
  ["ann", "bo", "cy", "", autoplay_id]
    .filter(id => {
      broken = breaks(id, saved, Game { ..saved, is_called_off: true }, later: later)
      expect broken is none or broken == rule
      broken is none
    })
    .join(" ")
}

test "a game is only called off by a player who may" {
  soon = each(0s, 24h - 1ms)
  expect callers(gathering(), soon) == "ann" and callers(gathering(), 24h) == "ann bo"
  expect callers(started(), soon) == "" and callers(started(), 24h) == "bo"
  expect callers(forced(started(), out), 24h) == "ann"
  expect callers(Game { ..started(), first_seat: 1 }, 24h) == "ann"
  expect callers(played_out(), 24h) == ""
  expect callers(Game { ..started(), players: [ann, gull] }, soon) == "ann"
  expect callers(Game { ..played_out(), players: [ann, gull] }, soon) == "ann"
  expect callers(Game { ..started(), players: [ann, bo, gull], first_seat: 2 }, soon) == ""
  expect callers(live(started()), each(0s, 24h)) == ""
  expect callers(live(Game { ..started(), players: [ann, gull] }), 0s) == "ann"
  expect callers(started().after_forfeits([1]), each(0s, 24h)) == ""
  expect callers(Game { ..started(), players: [ann, gull] }.after_forfeits([0]), soon) == ""
}

test "a game that's over never changes" {
  rule = "a game that's over never changes"
  finished = Game { ..played_out(), locked: [1, 0] }
  called_off = Game { ..started(), is_called_off: true }
  expect breaks("ann", finished, Game { ..finished, is_called_off: true }, later: 24h) == rule
  expect breaks("ann", called_off, each(started(), forced(called_off, out))) == rule
}

test "everyone keeps the ruler that they were dealt" {
  rule = "everyone keeps the ruler that they were dealt"
  swapped = Private("CODE", Deal { rulers: [:two, :one, :three, :four] })
  expect edit_breaks("ann", started(), db => db.deals.put("CODE", swapped)) == rule
  expect edit_breaks("ann", started(), db => db.deals.remove("CODE")) == rule
}

// Ann and Bo have finished CODE and TWIN. Di is gathering players for DIS, and Ann for ANNS.
fn after_a_game() -> State {
  var db = State {}
  for code in ["CODE", "TWIN"] {
    db.games.insert(code, Game { ..played_out(), locked: [0, 1] })
    db.deals.insert(code, Private(code, Deal { rulers: [:one, :two, :three, :four] }))
    db.guesses.insert((code, 0), Private(code, Guesses { rulers: [none, :two] }))
    db.guesses.insert((code, 1), Private(code, Guesses { rulers: [:one, none] }))
  }

  db.games.insert("DIS", Game("di", :long_strand, Moment.epoch()))
  db.games.insert("ANNS", Game("ann", :long_strand, Moment.epoch()))
  db
}

// Has the user create the game `next`, and names it as the rematch of CODE.
fn host_rematch(edit db: State, user_id: Str, next: Str, shore: Shore = :long_strand) {
  db.games.insert(next, Game(user_id, shore, Moment.epoch()))
  db.rematches.put("CODE", next)
}

test "only a game's players say which game follows it" {
  expect change_breaks("bo", after_a_game(), db => host_rematch(edit db, "bo", "NEXT")) is none
  expect change_breaks("cy", after_a_game(), db => host_rematch(edit db, "cy", "NEXT"))
    == "only a game's players say which game follows it"
}

const rematch_rule = "a rematch is a new game, created to follow that finished one"

test "a game that was already there can't be named as a rematch, and nor can one that isn't" {
  next = each("DIS", "ANNS", "TWIN", "CODE", "NOWHERE")
  expect change_breaks("ann", after_a_game(), db => db.rematches.put("CODE", next)) == rematch_rule
}

test "a rematch follows one finished game, with its shore, pace and computer players" {
  expect edit_breaks("ann", played_out(), db => host_rematch(edit db, "ann", "NEXT"))
    == rematch_rule
  expect change_breaks(
    "ann",
    after_a_game(),
    db => host_rematch(edit db, "ann", "NEXT", shore: :the_teeth),
  ) == rematch_rule
  expect change_breaks("ann", after_a_game(), db => {
    db.games.insert("NEXT", Game("ann", :long_strand, Moment.epoch()).with_player(gull))
    db.rematches.put("CODE", "NEXT")
  }) == rematch_rule

  expect change_breaks("ann", after_a_game(), db => {
    db.games.insert("NEXT", Game("ann", :long_strand, Moment.epoch(), pace: :live))
    db.rematches.put("CODE", "NEXT")
  }) == rematch_rule

  expect change_breaks("ann", after_a_game(), db => {
    host_rematch(edit db, "ann", "NEXT")
    db.rematches.put("TWIN", "NEXT")
  }) == rematch_rule
}

test "a rematch isn't replaced while it's gathering" {
  var asked = after_a_game()
  host_rematch(edit asked, "ann", "NEXT")
  expect change_breaks("bo", asked, db => host_rematch(edit db, "bo", "OTHER"))
    == "a rematch isn't replaced while it's gathering"
  expect change_breaks("bo", asked, db => db.rematches.remove("CODE")) == rematch_rule

  expect asked.games.update("NEXT", saved => { saved.is_called_off = true })
  expect change_breaks("bo", asked, db => host_rematch(edit db, "bo", "OTHER")) is none
}

test "the host keeps the first seat" {
  rule = "the host keeps the first seat"
  expect breaks("ann", gathering(), gathering().without_player(ann)) == rule
  expect breaks(each("ann", "bo"), gathering(), Game { ..gathering(), players: [bo, ann] }) == rule
}

test "nobody holds two seats" {
  rule = "nobody holds two seats"
  expect breaks("ann", gathering(), gathering().with_player(each(ann, bo))) == rule
  expect breaks("ann", gathering(), gathering().with_player(gull).with_player(gull)) == rule
  twice = Game("cy", :the_teeth, Moment.epoch()).with_player(cy)
  expect edit_breaks("cy", gathering(), db => db.games.put("NEW", twice)) == rule
}

test "someone whom the host removed has no seat" {
  without_cy = barring(gathering(), "cy")
  expect breaks("di", without_cy, without_cy.with_player(:person("di"))) is none
  expect breaks("cy", without_cy, without_cy.with_player(cy))
    == "someone whom the host removed has no seat"
}

test "a game is dealt exactly as it starts" {
  rule = "a game is dealt exactly as it starts"
  expect edit_breaks("ann", gathering(), db => db.games.put("CODE", started())) == rule
  expect edit_breaks("ann", gathering(), db => db.deals.put("CODE", deal())) == rule

  anothers = Private("OTHER", Deal { rulers: [:one, :two, :three, :four] })
  expect edit_breaks("ann", gathering(), db => db.deals.put("OTHER", anothers)) == rule
  expect edit_breaks("ann", gathering(), db => {
    db.games.put("CODE", started())
    db.deals.put("CODE", anothers)
  }) == rule
}

test "saved guesses name a ruler for each rival, and never the guesser's own" {
  rule = "saved guesses name a ruler for each rival, and never the guesser's own"
  expect lock_breaks("bo", played_out(), guesses: Guesses { rulers: [:four, none] }) is none
  wrong: List<List<Ruler?>> = [
    [],
    [:one],
    [none, none],
    [none, :one],
    [:one, :three],
    [:one, none, :three],
    [:two, none],
  ]
  for rulers in wrong {
    expect lock_breaks("bo", played_out(), guesses: Guesses { rulers }) == rule
  }

  // Bo couldn't be shown guesses that belong to another game.
  expect edit_breaks("bo", played_out(), db => {
    db.games.put("CODE", Game { ..played_out(), locked: [1] })
    db.guesses.put(("CODE", 1), Private("OTHER", Guesses { rulers: [:one, none] }))
  }) == rule
}

test "a seat is locked exactly when its guesses are saved" {
  guesses = Private("CODE", Guesses { rulers: [:one, none] })
  expect edit_breaks("bo", played_out(), db => db.guesses.put(("CODE", 1), guesses))
    == "a seat is locked exactly when its guesses are saved"
}
