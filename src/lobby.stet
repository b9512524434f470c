// Setting a game up, starting it, and calling it off.
import calls { Seen }
import clock
import server/backend { After, Tx, User }
import server/private_rows { Private }
import ../share/codes
import ../share/limits { Seat, max_players, min_players }
import ../share/paces { Pace }
import ../share/shores { Shore }
import ./access
import ./game { Bot, Game, Player }
import ./secrets { Deal }
import ./state { State }

// Returns the new game's code.
export mutation create(_user: User, shore: Shore, pace: Pace = :no_clock) -> After<NewGame, Text> {
  After(NewGame { code: random_code(), shore, pace })
}

pub data NewGame { code: Text, shore: Shore, pace: Pace }

pub NewGame is backend.Change {
  fn save(self, user: User, edit db: State, edit tx: Tx) -> Text {
    claim if succeeds { db.games.row(@code)?.pace == @pace }

    add_game(edit db, @code, Game(user.id, @shore, tx.now, pace: @pace))
    @code
  }
}

// Without a limit, one account could fill the store, and then nobody could move.
const daily_limit = 200

pub fn add_game(edit db: State, code: Str, created: Game) {
  if db.hosted_today(created.host_id, created.changed_at) >= daily_limit {
    fail calls.forbidden(
      "You've hosted {daily_limit} games today, which is the limit. Try again tomorrow."
    )
  }

  // The code was drawn at random, so another try will get a different one.
  if db.games.has(code) { fail calls.invalid("That didn't work. Please try again.") }
  db.games.insert(code, created)
}

pub fn random_code() -> Text {
  var code = ""
  for _ in 0..codes.code_size {
    code.push(codes.alphabet[clock.random_id(codes.alphabet.size)])
  }

  code
}

export mutation join(user: User, edit db: State, edit tx: Tx, code: Text) {
  spec earlier = old db.games.row(code)
  claim succeeds == (earlier is some(was) and may_join(was, user.id))
  claim if succeeds {
    earlier is some(was) and db.games.row(code)?.players == was.players + [:person(user.id)]
  }

  saved = access.game_for(db, user, code, :join, tx.now)
  db.save_game(code, saved.with_player(:person(user.id)), tx.now)
}

export mutation leave(user: User, edit db: State, edit tx: Tx, code: Text) {
  saved = access.game_for(db, user, code, :leave, tx.now)
  db.save_game(code, saved.without_player(:person(user.id)), tx.now)
}

export mutation add_computer(user: User, edit db: State, edit tx: Tx, code: Text) {
  saved = access.game_for(db, user, code, :arrange, tx.now)
  if saved.seating_refusal() is some(reason) { fail calls.invalid(reason) }
  bot = Bot.all.first_where(it => not saved.players.has(:computer(it)))
    else panic("there's a bot for each seat but the host's")
  db.save_game(code, saved.with_player(:computer(bot)), tx.now)
}

export mutation remove(user: User, edit db: State, edit tx: Tx, code: Text, player: Player) {
  spec earlier = old db.games.row(code)
  claim succeeds == (earlier is some(was) and may_remove(was, user.id, player))
  claim if succeeds {
    db.games.row(code)?.players == earlier?.players.filter(it => it != player)
  }

  saved = access.game_for(db, user, code, :arrange, tx.now)
  if player == :person(saved.host_id) { fail calls.invalid("The host can't be removed.") }
  if not saved.players.has(player) { return }  // They've just left, so nothing happens.
  db.save_game(code, saved.after_removing(player), tx.now)
}

// The host passes the players that they saw, so that the game can't start without a friend who has
// just left, or with a stranger who has just sat down.
export mutation start(_user: User, code: Text, players: Seen<List<Player>>) -> After<Start, ()> {
  After(draw_lots(code, players))
}

fn draw_lots(code: Str, players: Seen<List<Player>>) -> Start {
  first_seat = Seat(Random.below(players.value.size.clamp(1, max_players)))
  Start { code, players, first_seat, deal: secrets.shuffled_deal() }
}

pub data Start { code: Text, players: Seen<List<Player>>, first_seat: Seat, deal: Deal }

pub Start is backend.Change {
  fn save(self, user: User, edit db: State, edit tx: Tx) {
    spec earlier = old db.games.row(@code)
    claim succeeds == (earlier is some(was) and may_start(was, user.id, @players.value))
    claim if succeeds {
      db.games.row(@code)?.first_seat == @first_seat
        and db.deals.row(@code) == Private(@code, @deal)
    }

    saved = access.game_for(db, user, @code, :arrange, tx.now)
    @players.check_unchanged(saved.players, "Someone has just joined or left. Check who's playing.")
    if saved.players.size < min_players { fail calls.invalid("It takes two to play.") }
    db.deals.insert(@code, Private(@code, @deal))
    db.save_game(
      @code,
      Game { ..saved, first_seat: @first_seat }.with_clock_started(tx.now),
      tx.now,
    )
  }
}

export mutation call_off(user: User, edit db: State, edit tx: Tx, code: Text) {
  spec earlier = old db.games.row(code)
  claim succeeds == (earlier is some(was) and may_call_off(was, user.id, tx.now))
  claim if succeeds { db.games.row(code)?.is_called_off == true }

  saved = access.game_to_call_off(db, user, code, tx.now)
  db.save_game(code, Game { ..saved, is_called_off: true }, tx.now)
}

// ## What has to be accepted
// The saved rules would all hold on a server that refused everything.

spec fn may_join(saved: Game, user_id: Text) -> Bool {
  is_open(saved)
    and saved.players.size < 4
    and not saved.players.has(:person(user_id))
    and not saved.removed.has(user_id)
}

spec fn may_remove(saved: Game, user_id: Text, player: Player) -> Bool {
  is_open(saved)
    and saved.host_id == user_id
    and saved.players.has(:person(user_id))
    and player != :person(user_id)
}

spec fn may_start(saved: Game, user_id: Text, seen: List<Player>) -> Bool {
  is_open(saved)
    and saved.host_id == user_id
    and saved.players.has(:person(user_id))
    and saved.players == seen
    and saved.players.size >= 2
}

spec fn may_call_off(saved: Game, user_id: Text, now: Moment) -> Bool {
  seat = saved.seat_of(user_id) else return false
  (is_host, is_quiet) = (saved.host_id == user_id, now >= saved.changed_at + 24h)
  if saved.is_over() or saved.forfeited.has(seat) or saved.is_forfeit_due(seat, now) {
    return false
  }

  if is_open(saved) { return is_host or is_quiet }
  has_only_computer_rivals = every player in saved.players {
    player == :person(user_id) or player is :computer(_)
  }

  (is_host and has_only_computer_rivals)
    or (saved.pace is :no_clock and is_quiet and not saved.waits_for(seat))
}

spec fn is_open(saved: Game) -> Bool { saved.first_seat is none and not saved.is_called_off }
