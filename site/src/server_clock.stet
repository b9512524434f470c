// The server's time, as well as the page can know it. Between the server's answers it's counted on
// by the device's stopwatch, which setting the device's clock doesn't move.
import tab
import ../../src/board

// A question that's still unanswered when the next is due is dropped.
const time_between_questions = 8s

// Clocks round their readings, and drift a little.
const leeway = 100ms

// The server's time, and what the stopwatch read at that time.
pub type Reading { time: Moment, tick: MonotonicTime }

pub fn Reading.time_at(self, tick: MonotonicTime) -> Moment { @time + (tick - @tick) }

// This is none until the server first answers.
pub var reading: Reading? = none

var followers = 0

// Keeps `reading` up to date for as long as it's awaited. A list of games may have many
// countdowns, and they share one question.
pub fn follow() {
  @followers += 1
  on_exit(() => @followers -= 1)
  await sleep(forever)
}

task keep_asking {
  run while tab.visible and @followers > 0

  loop {
    await race(
      () => await sleep(time_between_questions),
      () => {
        await ask_the_time()
        await sleep(forever)
      },
    )
  }
}

fn ask_the_time() {
  asked_at = Clock.monotonic()

  // If there's no answer, the last one will do until the next question.
  answer = await Server.board.server_time() catch _ { return }
  @reading = corrected(@reading, answer, asked_at, Clock.monotonic())
}

// The server gave its answer at some time between the two ticks. A reading that fits that is kept,
// so a slow answer doesn't spoil a good one. Otherwise this takes the time to be as late as it
// could be, since a countdown had better fall short than promise too much.
fn corrected(
  last: Reading?,
  answer: Moment,
  asked_at: MonotonicTime,
  answered_at: MonotonicTime,
) -> Reading {
  if last is some(known)
      and known.time_at(asked_at) <= answer <= known.time_at(answered_at) + leeway {
    return known
  }

  Reading { time: answer, tick: asked_at }
}
