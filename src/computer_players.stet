// The jobs for autoplay. They play for computer players, and as the stand-in for a person who is
// out of time or has forfeited.
import random
import sha256
import server/backend { Tx }
import server/jobs
import server/private_rows { Reader }
import ../share/coast { Push }
import ../share/limits { Seat }
import ../share/rulers { Ruler }
import ./access
import ./game { Game }
import ./game_rules
import ./invariants
import ./secrets { Guesses }
import ./state { database, State }
import ./tactics

// Each Reader is made here, so that no query can borrow a way to a seat's ruler.
pub fn add_jobs(edit router: backend.Router) {
  database.background(
    edit router,
    operator => jobs.when_due(
      database,
      db => db.games.times(it => it.autoplay_is_due),
      (db, tx, code) => {
        tx.act_for(operator, game_rules.autoplay_id)
        act(edit db, edit tx, private_rows.read_as(code))
      },
    ),
  )

  database.background(
    edit router,
    operator => jobs.when_due(
      database,
      db => db.games.times(it => it.time_runs_out),
      (db, tx, code) => {
        tx.act_for(operator, game_rules.autoplay_id)
        enforce_deadline(edit db, edit tx, private_rows.read_as(code))
      },
    ),
  )
}

pub fn act(edit db: State, edit tx: Tx, reader: Reader) {
  claim if invariants.is_valid(old db) { invariants.is_valid(db) }
  claim moves_on(old db, db, reader.owner)

  spec was_valid = invariants.is_valid(db)
  code = reader.owner
  saved = db.games.get(code) else panic("a game that's due is there")
  seat = saved.awaited_autoplay_seat()
    else panic("a game is due only while it waits for a seat on autoplay")
  own = ruler_at(db, reader, seat)

  if saved.stage() is :shaping {
    push = choose_push(saved, own, edit tx)
    is_stand_in = saved.players[seat] is :person(_)
    pushed = if is_stand_in {
      saved.after_stand_in_push(push, tx.now)
    } else {
      saved.after_push(push, tx.now)
    }

    db.save_game(code, pushed, tx.now)
    prove if was_valid { invariants.is_valid(db) }
  } else {
    guesses = Guesses { rulers: tactics.choose_guesses(saved, seat, own) }
    db.lock_guesses(code, saved, seat, guesses, tx.now)
    prove if was_valid { invariants.guesses_are_complete(db, code, seat) }
    prove if was_valid { invariants.is_valid(db) }
  }
}

// Makes a missed push. Missed guesses are left to `act`, since those people have now forfeited.
pub fn enforce_deadline(edit db: State, edit tx: Tx, reader: Reader) {
  claim moves_on(old db, db, reader.owner)
  claim if db.games.row(reader.owner) is some(later)
      and (old db).games.row(reader.owner)?.stage() == some(:guessing) {
    every seat, player in later.players {
      player is :computer(_) or later.locked.has(seat) or later.forfeited.has(seat)
    }
  }

  (code, now) = (reader.owner, tx.now)
  saved = db.games.get(code) else panic("a game that's due is there")
  if not saved.seats().any(seat => saved.is_late(seat, now)) {
    panic("a game is due only once someone is late")
  }

  changed = saved.after_forfeits(saved.seats().filter(seat => saved.is_forfeit_due(seat, now)))
  if saved.turn() is some(seat) {
    push = choose_push(saved, ruler_at(db, reader, seat), edit tx)
    db.save_game(code, changed.after_stand_in_push(push, now), now)
  } else {
    db.save_game(code, changed, now)
  }
}

spec fn moves_on(before: State, after: State, code: Text) -> Bool {
  (some(earlier), some(later)) = (before.games.row(code), after.games.row(code)) else return false
  0 <= later.steps_left() < earlier.steps_left()
}

fn ruler_at(db: State, reader: Reader, seat: Seat) -> Ruler {
  access.hand_at(db, reader, seat)?.ruler else panic("the game was dealt as it started")
}

fn choose_push(saved: Game, own: Ruler, edit tx: Tx) -> Push {
  // A transaction can't draw random numbers, but a new id can't be guessed.
  var rng = random.new(sha256.sha256(tx.new_id()).load_le64(0))
  tactics.choose_push(saved.coast, saved.moves.last(), own, edit rng)
}
