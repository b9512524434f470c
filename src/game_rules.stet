// How a saved game may change. rules.stet holds every change to these.
// They don't use the checks that the mutations do, so that one slip can't defeat both.
import ../share/coast
import ../share/limits { Seat, min_players, rounds }
import ./game { Game }

pub fn begins_with_its_host(created: Game, user_id: Str) -> Bool {
  created.host_id == user_id
    and created.players.first() == some(:person(user_id))
    and created.players.all(player => player == :person(user_id) or player is :computer(_))
    and created.first_seat is none
    and created.coast == created.shore.coast()
    and created.moves.is_empty()
    and created.locked.is_empty()
    and created.removed.is_empty()
    and created.forfeited.is_empty()
    and created.stand_in_moves.is_empty()
    and created.deadline is none
}

pub fn keeps_its_setup(before: Game, after: Game) -> Bool {
  after.host_id == before.host_id and after.shore == before.shore and after.pace == before.pace
}

pub fn seats_change_by_consent(before: Game, after: Game, user_id: Str) -> Bool {
  if after.players == before.players { return true }
  is_host = before.host_id == user_id
  before.first_seat is none
    and after.players.all(player => {
      before.players.has(player)
        or player == :person(user_id)
        or (is_host and player is :computer(_))
    })
    and before.players.all(player => {
      after.players.has(player) or player == :person(user_id) or is_host
    })
}

// `removed` gains exactly the people who lose their seat by someone else's doing, and loses nobody.
pub fn records_removals(before: Game, after: Game, user_id: Str) -> Bool {
  before.removed.all(id => after.removed.has(id))
    and after.removed.all(id => before.removed.has(id) or is_unseated(before, after, id, user_id))
    and before.players.all(player => {
      :person(id) = player else return true
      after.removed.has(id) or not is_unseated(before, after, id, user_id)
    })
}

fn is_unseated(before: Game, after: Game, id: Str, by_id: Str) -> Bool {
  id != by_id and before.players.has(:person(id)) and not after.players.has(:person(id))
}

pub fn is_started_by_host(before: Game, after: Game, user_id: Str) -> Bool {
  after.first_seat == before.first_seat
    or (before.first_seat is none
      and before.host_id == user_id
      and after.players.size >= min_players)
}

pub fn coast_changes_by_one_push(before: Game, after: Game) -> Bool {
  if after.moves == before.moves { return after.coast == before.coast }
  push = after.moves.last() else return false
  after.moves == before.moves + [push] and coast.pushed(before.coast, push) == after.coast
}

pub fn is_moved_in_turn(before: Game, after: Game, user_id: Str, now: Moment) -> Bool {
  if after.moves == before.moves { return true }
  first_seat = before.first_seat else return false
  seat = (first_seat + before.moves.size) % before.players.size
  if is_past_deadline(before, now) {
    user_id == autoplay_id
  } else {
    acts_for(user_id, before, seat)
  }
}

// A move is marked, for good, exactly when it's for a person who is out of time or has forfeited.
pub fn marks_stand_ins(before: Game, after: Game, now: Moment) -> Bool {
  number = before.moves.size
  seat = ((before.first_seat else 0) + number) % before.players.size
  is_absent = is_past_deadline(before, now) or before.forfeited.has(seat)
  if after.moves != before.moves and before.players[seat] is :person(_) and is_absent {
    after.stand_in_moves == before.stand_in_moves + [number]
  } else {
    after.stand_in_moves == before.stand_in_moves
  }
}

// Only the start and a push set a deadline. The times are written out as NOTES.md gives them, so
// that a slip in paces.stet is caught too.
pub fn keeps_time(before: Game, after: Game, now: Moment) -> Bool {
  if after.first_seat == before.first_seat and after.moves == before.moves {
    return after.deadline == before.deadline
  }

  match before.pace {
    :no_clock => after.deadline is none
    :live => after.deadline == now + 2m
    :relaxed => after.deadline == now + 48h
  }
}

fn is_past_deadline(saved: Game, now: Moment) -> Bool {
  saved.deadline is some(deadline) and now >= deadline
}

// A forfeit is final, a second missed turn in a row always brings one, and there are only three
// ways to it.
pub fn forfeits_fairly(before: Game, after: Game, user_id: Str, now: Moment) -> Bool {
  before.forfeited.all(seat => after.forfeited.has(seat))
    and [0, 1, 2, 3].all(
      seat => after.forfeited.has(seat) or not misses_second_turn(before, after, seat, now)
    )
    and after.forfeited.all(seat => {
      before.forfeited.has(seat)
        or misses_second_turn(before, after, seat, now)
        or misses_guessing(before, seat, now)
        or resigns(before, after, seat, user_id)
    })
}

fn misses_second_turn(before: Game, after: Game, seat: Int, now: Moment) -> Bool {
  (number, size) = (before.moves.size, before.players.size)
  before.first_seat is some(first_seat)
    and seat == (first_seat + number) % size
    and before.players[seat] is :person(_)
    and after.moves != before.moves
    and is_past_deadline(before, now)
    and before.stand_in_moves.has(number - size)
}

fn misses_guessing(before: Game, seat: Int, now: Moment) -> Bool {
  before.players.get(seat) is some(:person(_))
    and before.moves.size == rounds * before.players.size
    and is_past_deadline(before, now)
    and not before.locked.has(seat)
}

// Nobody resigns by pushing or by locking in.
fn resigns(before: Game, after: Game, seat: Int, user_id: Str) -> Bool {
  before.players.get(seat) == some(:person(user_id))
    and before.first_seat is not none
    and after.moves == before.moves
    and not after.locked.has(seat)
}

pub fn leaves_previous_move(before: Game, after: Game) -> Bool {
  if after.moves == before.moves { return true }
  (some(previous), some(push)) = (before.moves.last(), after.moves.last()) else return true
  push.point != previous.point or push.direction == previous.direction
}

pub fn may_lock(before: Game, seat: Int, user_id: Str, now: Moment) -> Bool {
  is_too_late = is_past_deadline(before, now)
    and before.players.get(seat) is some(:person(_))
    and not before.forfeited.has(seat)
  acts_for(user_id, before, seat)
    and not is_too_late
    and before.moves.size == rounds * before.players.size
    and not before.locked.has(seat)
}

// `has_guesses` says whether a seat's guesses have been saved.
pub fn locks_only_with_guesses(
  before: Game,
  after: Game,
  user_id: Str,
  now: Moment,
  has_guesses: fn(Int) -> Bool,
) -> Bool {
  if after.locked == before.locked { return true }
  seat = after.locked.last() else return false
  after.locked == before.locked + [seat]
    and may_lock(before, seat, user_id, now)
    and has_guesses(seat)
}

// Computer players and stand-ins act as this user, which no account's id can be. Any other job, and
// a visitor, acts as "".
pub const autoplay_id = "computer players"

fn acts_for(user_id: Str, saved: Game, seat: Int) -> Bool {
  player = saved.players.get(seat) else return false
  match player {
    :person(_) if saved.forfeited.has(seat) => user_id == autoplay_id
    :person(id) => id == user_id
    :computer(_) => user_id == autoplay_id
  }
}

// While someone has time and hasn't forfeited, nobody else can push, guess or forfeit for them, or
// move their deadline.
pub proof fn someone_in_time_is_left_alone(
  before: Game,
  after: Game,
  user_id: Str,
  now: Moment,
  seat: Seat,
) {
  require before.players.get(seat) is some(:person(id)) and id != user_id
  require not before.forfeited.has(seat)
    and (if before.deadline is some(deadline) { now < deadline })
  require is_started_by_host(before, after, user_id) and coast_changes_by_one_push(before, after)
  require is_moved_in_turn(before, after, user_id, now) and keeps_time(before, after, now)
  require forfeits_fairly(before, after, user_id, now)
    and seats_change_by_consent(before, after, user_id)

  claim not after.forfeited.has(seat) and not may_lock(before, seat, user_id, now)
  claim if before.waits_for(seat) {
    after.moves == before.moves and after.deadline == before.deadline
  }
}

// A quiet day is counted from `changed_at`, so it can't be backdated to call a game off early, or
// renewed with nothing happening to keep one going. `before` is none for a new game.
pub fn is_stamped_truly(before: Game?, after: Game, now: Moment) -> Bool {
  if before is some(earlier) and after == (Game { ..earlier, changed_at: after.changed_at }) {
    return after.changed_at == earlier.changed_at
  }

  after.changed_at == now
}

pub fn is_called_off_fairly(before: Game, after: Game, user_id: Str, now: Moment) -> Bool {
  if before.is_called_off or not after.is_called_off { return true }
  seat = before.players.find(:person(user_id)) else return false
  if before.forfeited.has(seat) { return false }
  (is_host, is_quiet) = (before.host_id == user_id, now >= before.changed_at + 24h)
  first_seat = before.first_seat else return is_host or is_quiet
  is_alone = before.players.all(player => player == :person(user_id) or player is :computer(_))
  is_awaited = if before.moves.size < rounds * before.players.size {
    seat == (first_seat + before.moves.size) % before.players.size
  } else {
    not before.locked.has(seat)
  }

  (is_host and is_alone) or (before.pace is :no_clock and is_quiet and not is_awaited)
}

// Once two people are playing, someone who is losing can't wipe the game out, either at once or by
// sitting on their own turn. With a clock, nobody can.
pub proof fn only_someone_kept_waiting_calls_off(
  before: Game,
  after: Game,
  user_id: Str,
  now: Moment,
) {
  require before.stage() is :shaping | :guessing and after.is_called_off
  require before.players.all_distinct(it => it)
    and before.players.count(it => it is :person(_)) >= 2
  require is_called_off_fairly(before, after, user_id, now)

  claim before.pace is :no_clock and now >= before.changed_at + 24h
  claim before.seat_of(user_id) is some(seat)
    and not before.waits_for(seat)
    and not before.forfeited.has(seat)
}

pub fn stays_over(before: Game, after: Game) -> Bool { not before.is_over() or after == before }

// `created` is the game that this user gets by pressing Play again on `last`.
pub fn is_rematch_of(last: Game, created: Game, user_id: Str) -> Bool {
  last.stage() is :finished
    and created.host_id == user_id
    and created.shore == last.shore
    and created.pace == last.pace
    and created.players.filter(it => it is :computer(_))
      == last.players.filter(it => it is :computer(_))
}
