// What the server saves, and the rules that it follows. Rows are held in memory, and each change is
// synced to a log on disk before the reply is sent.
import time
import server/members
import server/private_rows { Private }
import server/saved_state
import server/store
import ./game { Game }
import ./invariants
import ./rules
import ./secrets { Deal, Guesses, Hand }

// A form shows the message that follows each `where`.
pub type UserName = Text
  where not it.is_blank() and it.char_count() <= 30, "Enter a name of up to 30 characters."

// By user id. Show these to others, and not email addresses.
pub type Names = store.Table<Text, UserName>

// A seat that's on autoplay waits this long, so that people can follow each move.
const thinking_time = 1.5s

pub data TimeRunsOut {}

pub data GameIndexes {
  player: store.Index<Text>,
  host_and_day: store.Index<(Text, time.Date)>,
  autoplay_is_due: store.Due,
  time_runs_out: store.Due<TimeRunsOut>,
}

pub GameIndexes is store.Indexes<Text, Game> {
  fn add_keys(edit self, _code: Text, saved: Game) {
    for player in saved.players {
      if player is :person(id) { @player.add(id) }
    }

    @host_and_day.add((saved.host_id, time.date(saved.changed_at)))
    @time_runs_out.add(saved.running_deadline())
    if saved.awaited_autoplay_seat() is not none {
      @autoplay_is_due.add(saved.changed_at + thinking_time)
    }
  }
}

pub type State {
  pub names: Names = store.Table(),
  pub games: store.Table<Text, Game, store.InMemory, GameIndexes> = store.Table(),  // by code

  // The next game's code, by the last one's.
  pub rematches: store.Table<Text, Text> = store.Table(),

  // A secret belongs to its game, by its code. access.stet says who may look inside.
  pub deals: store.Table<Text, Private<Deal>> = store.Table(),
  pub guesses: store.Table<(Text, Int), Private<Guesses>> = store.Table(),  // by code and seat
}

pub State is store.Tables

pub fn State.save_game(edit self, code: Str, changed: Game, now: Moment) {
  @games.put(code, Game { ..changed, changed_at: now })
}

// Counts the host's games in which something has happened today, in UTC. That includes every one
// that they've created today, even if it has been called off.
pub fn State.hosted_today(self, host_id: Str, now: Moment) -> Int {
  @games.count_by(it => it.host_and_day, (host_id, time.date(now)))
}

pub fn State.lock_guesses(
  edit self,
  code: Str,
  saved: Game,
  seat: Int,
  rulers: Guesses,
  now: Moment,
) {
  @guesses.insert((code, seat), Private(code, rulers))
  @save_game(code, Game { ..saved, locked: saved.locked + [seat] }, now)
}

// A seat's ruler and guesses, as they're saved. Only claims can use this.
pub spec fn State.saved_hand(self, code: Text, seat: Int) -> Hand? {
  reader = private_rows.read_as(code)
  deal = try (try @deals.row(code)).read(reader)
  ruler = try deal.rulers.get(seat)
  match @guesses.row((code, seat)) {
    some(stored) => Hand { ruler, guesses: (try stored.read(reader)).rulers }
    none => Hand { ruler, guesses: [] }
  }
}

pub const database = saved_state.Database<State>.new()

// Users sign in with an email address that they've shown is theirs. Their session is in a cookie.
pub const store_options: saved_state.Options = saved_state.Options {
  members: members.Options { token_transport: :cookie, names: :confirmed_emails },
}

pub State is saved_state.Stored {
  keeps_members = true
  keeps_jobs = true

  // This runs after every change. If a rule is broken, nothing is saved.
  fn rules(before: State, after: State, edit tx: saved_state.Tx) {
    // A new table won't compile until it's listed here, and given a rule.
    State { names, games: _, rematches: _, deals: _, guesses: _ } = after

    only_own_name = names.all_changes(before.names, (id, _, _) => id == tx.user_id)
    kept_only_own_name = tx.keeps_rule("nobody sets someone else's name", only_own_name)
    proved require kept_only_own_name

    rules.for_gathering(before, after, edit tx)
    rules.for_moves(before, after, edit tx)
    rules.for_secrets(before, after, edit tx)
    rules.for_absences(before, after, edit tx)
    rules.for_ending(before, after, edit tx)
    rules.for_rematches(before, after, edit tx)

    // No mutation or job can break an invariant either.
    if not tx.skips_proof {
      proved require if invariants.is_valid(before) { invariants.is_valid(after) }
    }
  }

  fn invariants(before: State, after: State, edit checks: saved_state.Checks) {
    invariants.for_games(before, after, edit checks)
    invariants.for_deals(before, after, edit checks)
    invariants.for_guesses(before, after, edit checks)

    // Those tests are enough, so a server never starts on rows that aren't valid.
    proved require if invariants.is_valid(before) and checks.have_passed() {
      invariants.is_valid(after)
    }
  }
}
