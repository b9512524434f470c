// One game, as it's saved. Everything here may be shown to anyone who has the game's code.
import ../share/coast { Coast, Push }
import ../share/game_stages { Stage }
import ../share/history { Move }
import ../share/limits { Seat, max_players, rounds }
import ../share/paces { Pace }
import ../share/shores { Shore }

pub table Bot | title: Str {
  gull        | "Gull"
  puffin      | "Puffin"
  heron       | "Heron"
}

pub type Player = person(id: Text) | computer(Bot)

pub data Game {
  host_id: Text,
  shore: Shore,
  pace: Pace = :no_clock,
  players: List<Player>,     // by seat
  first_seat: Seat? = none,  // This is drawn when the game starts.
  coast: Coast,
  moves: List<Push> = [],
  locked: List<Int> = [],  // the seats whose guesses are in
  is_called_off: Bool = false,
  changed_at: Moment,
  removed: Set<Text> = Set(),      // the ids of the people whom the host has removed
  forfeited: List<Seat> = [],      // the seats of the people who have forfeited
  stand_in_moves: List<Int> = [],  // the numbers of the moves that stand-ins made
  deadline: Moment? = none,        // for this turn or the guessing, if there's a clock
} where 1 <= players.size <= max_players and moves.size <= rounds * players.size

pub fn Game.new(host_id: Str, shore: Shore, now: Moment, pace: Pace = :no_clock) -> Game {
  Game { host_id, shore, pace, players: [:person(host_id)], coast: shore.coast(), changed_at: now }
}

pub fn Game.stage(self) -> Stage {
  // The secrets come out once a game is finished, and both the code and its rules ask this.
  spec is_all_locked = every seat in 0..@players.size { @locked.has(seat) }
  spec is_played_out = @first_seat is not none and @moves.size == 8 * @players.size
  claim (result is :finished) == (is_played_out and is_all_locked and not @is_called_off)
  claim (result is :guessing) == (is_played_out and not is_all_locked and not @is_called_off)
  claim (result is :called_off) == @is_called_off

  if @is_called_off { return :called_off }
  if @first_seat is none { return :gathering }
  if @moves.size < rounds * @players.size { return :shaping }
  if @seats().all(seat => @locked.has(seat)) { :finished } else { :guessing }
}

pub fn Game.seats(self) -> List<Seat> { List.filled_by(@players.size, seat => Seat(seat)) }

pub fn Game.is_over(self) -> Bool {
  // Both the code and its rules ask this too.
  claim result == (@is_called_off or @stage() is :finished)

  @stage().is_over
}

pub fn Game.seat_of(self, user_id: Str) -> Seat? {
  claim if result is some(seat) { @players.get(seat) == some(:person(user_id)) }
  claim (result is none) == (not @players.has(:person(user_id)))

  Seat.of(try @players.find(:person(user_id)))
}

// Whether any person but the host has a seat.
pub fn Game.has_guests(self) -> Bool {
  @players.any(player => player is :person(id) and id != @host_id)
}

// The seat that makes a move, where the game's first move is number 0.
pub fn Game.mover(self, number: Size) -> Seat { ((@first_seat else 0) + number) % @players.size }

// The first round is 1.
pub fn Game.round(self) -> Int { min(@moves.size / @players.size + 1, rounds) }

// Whose turn it is, while the coast is being shaped.
pub fn Game.turn(self) -> Seat? {
  if @stage() is :shaping { @mover(@moves.size) } else { none }
}

pub fn Game.history(self) -> List<Move> {
  List.filled_by(@moves.size, number => Move {
    seat: @mover(number),
    push: @moves[number],
    is_by_stand_in: @stand_in_moves.has(number),
  })
}

// Whether the game can't go on until this seat has moved or guessed.
pub fn Game.waits_for(self, seat: Seat) -> Bool {
  @turn() == seat or (@stage() is :guessing and not @locked.has(seat))
}

// A seat is on autoplay if a computer player has it, or a stand-in has taken it over for good.
pub fn Game.is_on_autoplay(self, seat: Seat) -> Bool {
  @players[seat] is :computer(_) or @forfeited.has(seat)
}

pub fn Game.waits_for_person(self, seat: Seat) -> Bool {
  @waits_for(seat) and not @is_on_autoplay(seat)
}

pub fn Game.awaited_autoplay_seat(self) -> Seat? {
  @seats().first_where(seat => @is_on_autoplay(seat) and @waits_for(seat))
}

// A clock only runs for a person whom the game is waiting for.
pub fn Game.deadline_for(self, seat: Seat) -> Moment? {
  if @waits_for_person(seat) { @deadline } else { none }
}

pub fn Game.running_deadline(self) -> Moment? {
  if @seats().any(seat => @waits_for_person(seat)) { @deadline } else { none }
}

pub fn Game.is_late(self, seat: Seat, now: Moment) -> Bool {
  @deadline_for(seat) is some(deadline) and now >= deadline
}

// Whether this seat has missed the guessing or a second turn in a row, and that's yet to be saved.
pub fn Game.is_forfeit_due(self, seat: Seat, now: Moment) -> Bool {
  @is_late(seat, now)
    and (@stage() is :guessing or @stand_in_moves.has(@moves.size - @players.size))
}

// Each push, lock and forfeit uses up one of these, so a game can't go on for ever.
pub spec fn Game.steps_left(self) -> Int {
  8 * @players.size
    - @moves.size
    + [0, 1, 2, 3].count(seat => seat < @players.size and not @locked.has(seat))
    + [0, 1, 2, 3].count(seat => seat < @players.size and not @forfeited.has(seat))
}

// A game with a clock is never left waiting for people alone, since one of the jobs is due to act.
pub proof fn a_clock_keeps_a_game_going(saved: Game) {
  require saved.stage() is :shaping | :guessing and saved.deadline is not none

  claim saved.awaited_autoplay_seat() is not none or saved.running_deadline() is not none

  spec awaited =
    saved.turn() else ([0, 1, 2, 3].first_where(seat => not saved.locked.has(seat)) else 0)
  prove awaited < saved.players.size
    and saved.seats()[awaited] == awaited
    and saved.waits_for(awaited)
}

// Everyone moves exactly once in each round.
pub proof fn turns_are_shared(saved: Game, seat: Seat, round: Size) {
  require seat < saved.players.size and round < rounds

  spec size = saved.players.size
  claim [0, 1, 2, 3].count(at => at < size and saved.mover(round * size + at) == seat) == 1
}

// Why neither a person nor a computer player can be given a seat, or none if one can.
pub fn Game.seating_refusal(self) -> Str? {
  if @players.size == max_players { "This game is full." } else { none }
}

pub fn Game.push_refusal(self, push: Push) -> Str? {
  coast.push_refusal(@coast, @moves.last(), push)
}

// It counts from now and not from the last deadline, so that an outage can't cost several turns.
pub fn Game.with_clock_started(self, now: Moment) -> Game {
  Game { ..self, deadline: @pace.limit.map(limit => now + limit) }
}

pub fn Game.after_push(self, push: Push, now: Moment) -> Game {
  require @stage() is :shaping and @push_refusal(push) is none

  shaped = coast.pushed(@coast, push) else panic("a push that's allowed stays on the chart")
  Game { ..self, coast: shaped, moves: @moves + [push] }.with_clock_started(now)
}

pub fn Game.after_stand_in_push(self, push: Push, now: Moment) -> Game {
  Game { ..@after_push(push, now), stand_in_moves: @stand_in_moves + [@moves.size] }
}

pub fn Game.after_forfeits(self, seats: [Seat]) -> Game {
  Game { ..self, forfeited: @forfeited + seats }
}

pub fn Game.with_player(self, player: Player) -> Game {
  claim if @players.all_distinct(it => it) and not @players.has(player) {
    result.players.all_distinct(it => it)
  }

  Game { ..self, players: @players + [player] }
}

pub fn Game.without_player(self, player: Player) -> Game {
  claim if @players.all_distinct(it => it) { result.players.all_distinct(it => it) }

  Game { ..self, players: @players.filter(other => other != player) }
}

// A person can't come back from this, but a computer player can.
pub fn Game.after_removing(self, player: Player) -> Game {
  var changed = @without_player(player)
  if player is :person(id) { changed.removed.add(id) }
  changed
}

// Once a whole day has been quiet, whoever the game is waiting for seems to have left for good.
pub fn Game.quiet_day_ends_at(self) -> Moment { @changed_at + 24h }
