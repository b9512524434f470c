// The job that takes the turns of computer players, and of the stand-ins for people who forfeited.
import random
import sha256
import server/backend { Tx }
import server/jobs
import server/private_rows { Reader }
import ./access
import ./game_rules
import ./secrets { Guesses }
import ./state { database, State }
import ./tactics

// The Reader is made here, so that no query can borrow a way to a computer player's ruler.
pub fn add_job(edit router: backend.Router) {
  database.background(
    edit router,
    operator => jobs.when_due(
      database,
      db => db.games.times(it => it.computer_is_due),
      (db, tx, code) => {
        tx.act_for(operator, game_rules.computers_id)
        act(edit db, edit tx, private_rows.read_as(code))
      },
    ),
  )
}

pub fn act(edit db: State, edit tx: Tx, reader: Reader) {
  code = reader.owner
  saved = db.games.get(code) else panic("a game that's due is there")
  seat = saved.waiting_computer() else panic("a game is due only while it waits for a computer")
  own = access.hand_at(db, reader, seat)?.ruler else panic("the game was dealt as it started")

  if saved.stage() is :shaping {
    // A transaction can't draw random numbers, but a new id can't be guessed.
    var rng = random.new(sha256.sha256(tx.new_id()).load_le64(0))
    push = tactics.choose_push(saved.coast, saved.moves.last(), own, edit rng)
    is_stand_in = saved.players[seat] is :person(_)
    pushed = if is_stand_in { saved.after_stand_in_push(push) } else { saved.after_push(push) }
    db.save_game(code, pushed, tx.now)
  } else {
    guesses = Guesses { rulers: tactics.choose_guesses(saved, seat, own) }
    db.lock_guesses(code, saved, seat, guesses, tx.now)
  }
}
