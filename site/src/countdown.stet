// The time that's left until a deadline.
import icons { Icon }
import tab
import ./server_clock

pub view Countdown(deadline: Moment) {
  // The device's date may be wrong, and may be changed at any time.
  claim never uses Clock.now

  var now = Clock.monotonic()

  live ms_left = server_clock.reading.map(reading => (deadline - reading.time_at(@now)).ms())

  task keep_in_step { await server_clock.follow() }

  task tick {
    run while tab.visible
    restart on deadline, server_clock.reading

    loop {
      @now = Clock.monotonic()
      ms = @ms_left else return
      await sleep(Duration.from_ms((ms - 1).floor_mod(1000) + 1))
    }
  }

  <span class="countdown" role="timer">
    <Icon name={icons.timer}/>
    if @ms_left is some(ms) {
      <time>"{as_clock(max(ms, 0).ceil_div(1000))} left"</time>
    } else {
      "Checking…"
    }
  </span>
}

fn as_clock(seconds: Int) -> Text {
  (hours, minutes, rest) = (seconds / 3600, seconds / 60 % 60, (seconds % 60).zero_pad(2))
  if hours == 0 { "{minutes}:{rest}" } else { "{hours}:{minutes.zero_pad(2)}:{rest}" }
}

test as_clock {
  0      => "0:00"
  90     => "1:30"
  3599   => "59:59"
  3605   => "1:00:05"
  172800 => "48:00:00"
}
