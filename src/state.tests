// These tests break each rule in `State.rules` on purpose. The mutations never do, so nothing else
// would notice if a rule were weakened or removed.
import ../share/coast { Push }
import ./game { Player }

const ann = Player.person("ann")
const bo = Player.person("bo")
const cy = Player.person("cy")

fn gathering() -> Game { Game("ann", :long_strand, Moment.epoch()).with_player(bo) }
fn started() -> Game { Game { ..gathering(), first_seat: 0 } }

// Returns whether the rules let `user_id` make this edit to a State that has one game.
fn allows_edit(user_id: Str, saved: Game, make_edit: fn(edit State), later: Duration = 0s) -> Bool {
  var before = State {}
  before.games.insert("CODE", saved)
  before.deals.insert("CODE", Private("CODE", Deal { rulers: [:one, :two, :three, :four] }))
  var after = copy before, tx = saved_state.fake_tx(user_id, Moment.epoch() + later)
  make_edit(edit after)
  saved_state.run_rules(before, after, edit tx)
  tx.broken_rule is none
}

fn allows(user_id: Str, before: Game, after: Game, later: Duration = 0s) -> Bool {
  allows_edit(
    user_id,
    before,
    db => db.save_game("CODE", after, Moment.epoch() + later),
    later: later,
  )
}

test "nobody sets someone else's name" {
  expect allows_edit("ann", gathering(), db => db.names.put("ann", "Ann"))
  expect not allows_edit("bo", gathering(), db => db.names.put("ann", "Ann"))
}

test "a game begins with nobody but its host, and keeps its host and shore" {
  anns_game = Game("ann", :the_teeth, Moment.epoch())
  expect allows_edit("ann", gathering(), db => db.games.put("NEW", anns_game))
  expect not allows_edit("bo", gathering(), db => db.games.put("NEW", anns_game))
  expect not allows_edit("ann", gathering(), db => db.games.put("NEW", gathering()))
  expect not allows_edit("ann", gathering(), db => db.games.remove("CODE"))
  expect not allows("bo", gathering(), Game { ..gathering(), host_id: "bo" })
  expect not allows("ann", gathering(), Game { ..gathering(), shore: :the_teeth })
}

test "seats change only before the start, and by consent" {
  expect allows("cy", gathering(), gathering().with_player(cy))
  expect not allows("ann", gathering(), gathering().with_player(cy))
  expect allows(each("ann", "bo"), gathering(), gathering().without_player(bo))
  expect not allows("bo", gathering(), gathering().without_player(ann))
  expect allows("ann", gathering(), gathering().with_player(:computer(:gull)))
  expect not allows("bo", gathering(), gathering().with_player(:computer(:gull)))
  expect not allows("cy", started(), started().with_player(cy))
  expect not allows("ann", started(), Game { ..started(), players: [bo, ann] })
}

test "only the host starts a game" {
  expect allows("ann", gathering(), started())
  expect not allows("bo", gathering(), started())
  expect not allows("ann", gathering().without_player(bo), started().without_player(bo))
  expect not allows("ann", started(), Game { ..started(), first_seat: each(none, some(1)) })
}

const out = Push { point: 4, direction: :seaward }
const back = Push { point: 4, direction: :inland }

// Makes a move without any of the mutation's checks.
fn forced(saved: Game, push: Push) -> Game {
  Game { ..saved, coast: coast.pushed(saved.coast, push) else never, moves: saved.moves + [push] }
}

test "the coast changes only by one recorded push at a time" {
  moved = forced(started(), out)
  expect allows("ann", started(), moved)
  expect not allows("ann", started(), Game { ..moved, moves: [] })
  expect not allows("ann", started(), Game { ..moved, coast: started().coast })
  expect not allows("ann", started(), Game { ..moved, moves: [back] })
  expect not allows("ann", started(), forced(moved, out))
  expect not allows(each("ann", "bo"), moved, started())
}

test "only the player whose turn it is can move" {
  moved = forced(started(), out)
  expect not allows(each("bo", "cy", ""), started(), moved)
  expect not allows("ann", moved, forced(moved, out))
  expect not allows("ann", gathering(), forced(gathering(), out))

  gulls_turn = Game { ..moved, players: [ann, :computer(:gull)] }
  expect allows("", gulls_turn, forced(gulls_turn, out))
  expect not allows("ann", gulls_turn, forced(gulls_turn, out))
}

test "nobody undoes the previous move" {
  moved = forced(started(), out)
  expect allows("bo", moved, forced(moved, out))
  expect not allows("bo", moved, forced(moved, back))
}

fn played_out() -> Game { Game { ..started(), moves: List.filled(16, out) } }

// Returns whether the rules let `user_id` lock in guesses for a seat.
fn allows_lock(user_id: Str, saved: Game, seat: Int) -> Bool {
  allows_edit(
    user_id,
    saved,
    db => db.lock_guesses("CODE", saved, seat, Guesses { rulers: [] }, Moment.epoch()),
  )
}

test "a player saves their own guesses, once, after the last round" {
  expect allows_lock("bo", played_out(), 1)
  expect not allows_lock(each("ann", "cy", ""), played_out(), 1)
  expect not allows_lock("bo", Game { ..started(), moves: List.filled(15, out) }, 1)

  other_guesses = Private("CODE", Guesses { rulers: [:one, none] })
  expect not allows_edit("ann", played_out(), db => db.guesses.put(("CODE", 1), other_guesses))
  expect not allows_edit(
    "bo",
    Game { ..played_out(), locked: [1] },
    db => db.guesses.put(("CODE", 1), other_guesses),
  )
}

test "a seat is locked only by its player's guesses, and stays locked" {
  locked = Game { ..played_out(), locked: [1] }
  expect not allows(each("ann", "bo"), played_out(), locked)
  expect not allows(each("ann", "bo"), locked, played_out())
}

test "a game's time is when something last happened in it" {
  (now, joined) = (Moment.epoch() + 5h, gathering().with_player(cy))
  created = Game("cy", :the_teeth, now)
  for wrong in [Moment.epoch(), now - 24h, now - 1ms, now + 1ms] {
    expect not allows_edit("cy", gathering(), db => db.save_game("CODE", joined, wrong), later: 5h)
    expect not allows_edit("cy", gathering(), db => db.save_game("NEW", created, wrong), later: 5h)
  }

  expect allows("cy", gathering(), joined, later: 5h)
  expect allows_edit("cy", gathering(), db => db.save_game("NEW", created, now), later: 5h)
  expect not allows(each("ann", "bo"), started(), started(), later: 5h)
}

test "a finished game never changes" {
  finished = Game { ..played_out(), locked: [1, 0] }
  expect not allows("ann", finished, Game { ..finished, is_called_off: true })
}

test "only the host calls a game off, unless it has stalled, and then it stays over" {
  called_off = Game { ..started(), is_called_off: true }
  expect allows("ann", started(), called_off)
  expect not allows("bo", started(), called_off, later: 24h - 1s)
  expect allows("bo", started(), called_off, later: 24h)
  expect not allows("cy", started(), called_off, later: 24h)
  expect not allows("ann", called_off, started())
}

test "everyone keeps the ruler that they were dealt" {
  swapped = Private("CODE", Deal { rulers: [:two, :one, :three, :four] })
  expect not allows_edit("ann", started(), db => db.deals.put("CODE", swapped))
  expect not allows_edit("ann", started(), db => db.deals.remove("CODE"))
}

test "only a game's players say which game follows it" {
  expect allows_edit("bo", played_out(), db => db.rematches.put("CODE", "NEXT"))
  expect not allows_edit("cy", played_out(), db => db.rematches.put("CODE", "NEXT"))
}
