// What the server saves, and the rules that it follows. Rows are held in memory, and each change is
// synced to a log on disk before the reply is sent.
import server/members
import server/private_rows { Private }
import server/saved_state
import server/store
import ./game { Game }
import ./game_rules
import ./secrets { Deal, Guesses }

// A form shows the message that follows each `where`.
pub type UserName = Text
  where not it.is_blank() and it.char_count() <= 30, "Enter a name of up to 30 characters."

// A computer player waits this long, so that people can follow each move.
const thinking_time = 1.5s

pub data GameIndexes { player: store.Index<Text>, computer_is_due: store.Due }

pub GameIndexes is store.Indexes<Text, Game> {
  fn add_keys(edit self, _code: Text, saved: Game) {
    for player in saved.players {
      if player is :person(id) { @player.add(id) }
    }

    if saved.waiting_computer() is not none {
      @computer_is_due.add(saved.changed_at + thinking_time)
    }
  }
}

pub type State {
  // By user id. Show these to others, and not email addresses.
  pub names: store.Table<Text, UserName> = store.Table(),
  pub games: store.Table<Text, Game, store.InMemory, GameIndexes> = store.Table(),  // by code
  // the next game's code, by the last one's
  pub rematches: store.Table<Text, Text> = store.Table(),

  // A secret belongs to its game, by its code. access.stet says who may look inside.
  pub deals: store.Table<Text, Private<Deal>> = store.Table(),
  pub guesses: store.Table<(Text, Int), Private<Guesses>> = store.Table(),  // by code and seat
}

pub State is store.Tables

pub fn State.save_game(edit self, code: Str, changed: Game, now: Moment) {
  @games.put(code, Game { ..changed, changed_at: now })
}

pub fn State.lock_guesses(
  edit self,
  code: Str,
  saved: Game,
  seat: Int,
  rulers: Guesses,
  now: Moment,
) {
  @guesses.insert((code, seat), Private(code, rulers))
  @save_game(code, Game { ..saved, locked: saved.locked + [seat] }, now)
}

pub const database = saved_state.Database<State>.new()

// Users sign in with an email address that they've shown is theirs. Their session is in a cookie.
pub const store_options: saved_state.Options = saved_state.Options {
  members: members.Options { token_transport: :cookie, names: :confirmed_emails },
}

pub State is saved_state.Stored {
  keeps_members = true
  keeps_jobs = true

  // This runs after every change. If a rule is broken, nothing is saved.
  fn rules(before: State, after: State, edit tx: saved_state.Tx) {
    State { names, games, rematches, deals, guesses } = after
    user_id = copy tx.user_id

    only_own_name = names.all_changes(before.names, (id, _, _) => id == user_id)
    tx.guard_rule("nobody sets someone else's name", only_own_name)

    has_host = games.all_changes(before.games, (_, was, is_now) => match (was, is_now) {
      (none, some(created)) => game_rules.begins_with_its_host(created, user_id)
      (some(earlier), some(later)) => game_rules.keeps_its_setup(earlier, later)
      (_, none) => false
    })

    tx.guard_rule("a game begins with nobody but its host, and keeps its host and shore", has_host)

    by_consent =
      all_edits(before, after, (a, b) => game_rules.seats_change_by_consent(a, b, user_id))
    tx.guard_rule("seats change only before the start, and by consent", by_consent)

    host_starts = all_edits(before, after, (a, b) => game_rules.is_started_by_host(a, b, user_id))
    tx.guard_rule("only the host starts a game", host_starts)

    one_push = all_edits(before, after, game_rules.coast_changes_by_one_push)
    tx.guard_rule("the coast changes only by one recorded push at a time", one_push)

    in_turn = all_edits(before, after, (a, b) => game_rules.is_moved_in_turn(a, b, user_id))
    tx.guard_rule("only the player whose turn it is can move", in_turn)

    no_undoing = all_edits(before, after, game_rules.leaves_previous_move)
    tx.guard_rule("nobody undoes the previous move", no_undoing)

    fair_end =
      all_edits(before, after, (a, b) => game_rules.is_called_off_fairly(a, b, user_id, tx.now))
    tx.guard_rule("only the host calls a game off, unless it has stalled", fair_end)

    stays_over = all_edits(before, after, game_rules.stays_over)
    tx.guard_rule("a game that's over never changes", stays_over)

    by_a_player = rematches.all_changes(before.rematches, (code, _, _) => {
      before.games.get(code) is some(saved) and saved.players.has(:person(user_id))
    })

    tx.guard_rule("only a game's players say which game follows it", by_a_player)

    dealt_once = deals.all_old_rows(before.deals, _ => false)
    tx.guard_rule("everyone keeps the ruler that they were dealt", dealt_once)

    own_guesses = guesses.all_changes(before.guesses, ((code, seat), earlier, _) => {
      earlier is none
        and before.games.get(code) is some(saved)
        and game_rules.may_lock(saved, seat, user_id)
    })

    tx.guard_rule("a player saves their own guesses, once, after the last round", own_guesses)

    own_lock = games.all_changes(before.games, (code, was, is_now) => {
      (some(earlier), some(later)) = (was, is_now) else return true
      game_rules.locks_only_with_guesses(earlier, later, user_id, seat => guesses.has((code, seat)))
    })

    tx.guard_rule("a seat is locked only by its player's guesses, and stays locked", own_lock)
  }
}

// Tests each game that was edited, as it was before and as it is after.
fn all_edits(before: State, after: State, holds: fn(Game, Game) -> Bool) -> Bool {
  after.games.all_changes(before.games, (_, was, is_now) => match (was, is_now) {
    (some(earlier), some(later)) => holds(earlier, later)
    else => true
  })
}
