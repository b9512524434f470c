// A Live game of three, against a plain model of the rules for missed turns and forfeits.
import server/scenarios { kill, start, wait }
import ./main { play }
import ./turns
import ./helpers/boards { board_of, movers }
import ./helpers/moves { locking_in, push_when_due }
import ./helpers/people { joined }
import ./helpers/refusals { refusal }
import ./helpers/stages { started_in_order }

with scenarios

// Players are counted in the order that they move.
type Place = Int where 0 <= it < 3
type Step = act(Place) | resign(Place) | run_out_of_time | outage
type Steps = List<Step> where it.size <= 10

data Model {
  movers: Text = "",
  misses: List<Int> = [0, 0, 0],
  is_forfeited: List<Bool> = [false, false, false],
  is_locked: List<Bool> = [false, false, false],
}

fn Model.turn(self) -> Int? {
  if @movers.size < 24 { @movers.size % 3 } else { none }
}

fn Model.run_out_of_time(edit self) {
  if @turn() is some(place) {
    @movers.add("S")
    @misses[place] += 1
    if @misses[place] == 2 { @is_forfeited[place] = true }
  } else {
    for place in 0..3 {
      if not @is_locked[place] { @is_forfeited[place] = true }
    }
  }
}

// Returns how many times the stand-ins acted.
fn Model.let_stand_ins_play(edit self) -> Int {
  var count = 0
  while @turn() is some(place) and @is_forfeited[place] {
    @movers.add("S")
    count += 1
  }

  for place in 0..3 {
    if @turn() is none and @is_forfeited[place] and not @is_locked[place] {
      @is_locked[place] = true
      count += 1
    }
  }

  count
}

test "the server agrees with a plain model of who forfeits, and the game always finishes" (
  is_near_the_end: Bool,
  steps: Steps,
) {
  set_time_limit(2m)
  play(() => {
    (code, people) = started_in_order([joined("Ann"), joined("Bo"), joined("Cy")], pace: :live)
    seats = people.map(it => board_of(it, code).my_seat else never)
    var model = Model {}
    while is_near_the_end and model.movers.size < 20 {
      push_when_due(people[model.movers.size % 3], code)
      model.movers.add("p")
    }

    for step in steps.list() + List.filled(7, Step.run_out_of_time) {
      match step {
        :act(place) => if model.turn() is some(mover) {
          push_when_due(people[mover], code)
          model.movers.add("p")
          model.misses[mover] = 0
        } else {
          is_accepted = refusal(people[place], locking_in(people[place], code)) == ""
          expect is_accepted == not model.is_locked[place]
          model.is_locked[place] = true
        }
        :resign(place) => {
          may_resign = not model.is_locked[place] and not model.is_forfeited[place]
          expect (refusal(people[place], Server.turns.resign(code)) == "") == may_resign
          if may_resign { model.is_forfeited[place] = true }
        }
        :run_out_of_time => {
          wait(2m)
          model.run_out_of_time()
        }
        :outage => {
          kill()
          wait(1h)
          start([])
          model.run_out_of_time()
        }
      }

      wait(1.5s * model.let_stand_ins_play() + 1s)
      shown = board_of(people[0], code)
      expect movers(people[0], code) == model.movers
      expect seats.map(seat => shown.seats[seat].has_forfeited) == model.is_forfeited
      expect seats.map(seat => shown.seats[seat].has_locked) == model.is_locked
      expect shown.standings.is_empty() == model.is_locked.has(false)
    }

    expect board_of(people[0], code).stage is :finished
  })
}
