// The time that's left until a deadline.
import icons { Icon }
import tab
import ../../src/board

// How far the server's clock is ahead of this device's.
var server_lead = 0s

action ask_the_time() {
  skip if running

  // If there's no answer, the last one will do until the next turn.
  server_time = await Server.board.server_time() catch _ { return }
  @server_lead = server_time - Clock.now()
}

pub view Countdown(deadline: Moment) {
  // The device's date may be wrong, and may be changed at any time.
  claim never uses Clock.now

  var now = Clock.now()

  live seconds_left = max((deadline - (@now + @server_lead)).ms(), 0).ceil_div(1000)

  task keep_in_step {
    run while tab.visible
    restart on deadline

    ask_the_time()
  }

  task tick {
    run while tab.visible
    restart on deadline, @server_lead

    loop {
      @now = Clock.now()
      ms_left = (deadline - (@now + @server_lead)).ms()
      await sleep(Duration.from_ms((ms_left - 1).floor_mod(1000) + 1))
    }
  }

  <span class="countdown" role="timer">
    <Icon name={icons.timer}/>
    <time>"{as_clock(@seconds_left)} left"</time>
  </span>
}

fn as_clock(seconds: Int) -> Text {
  (hours, minutes, rest) = (seconds / 3600, seconds / 60 % 60, (seconds % 60).zero_pad(2))
  if hours == 0 { "{minutes}:{rest}" } else { "{hours}:{minutes.zero_pad(2)}:{rest}" }
}

test as_clock {
  0      => "0:00"
  90     => "1:30"
  3599   => "59:59"
  3605   => "1:00:05"
  172800 => "48:00:00"
}
