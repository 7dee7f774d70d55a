// How long is left in the round.
import icons { Icon }
import ../../src/play

pub view Countdown(deadline: Moment) {
  var now = Clock.now()

  // The server's clock decides, and this device's may be wrong.
  var server_lead = 0ms
  live left = max(0ms, deadline - (@now + @server_lead))

  task tick {
    loop {
      await sleep(1s)
      @now = Clock.now()
    }
  }

  // It keeps asking, since a call can fail, and either clock can be put right during a round.
  task check_clock {
    loop {
      @server_lead = (await Server.play.time() - Clock.now()) catch _ { @server_lead }
      await sleep(30s)
    }
  }

  <p class="countdown" class.urgent={@left <= 15s} role="timer">
    <Icon name={icons.timer}/>
    "{clock_text(@left)} left"
  </p>
}

fn clock_text(left: Duration) -> Text {
  seconds = left.ms() / 1000
  if seconds >= 3600 { return "{seconds / 3600} h {seconds % 3600 / 60} min" }
  "{seconds / 60}:{(seconds % 60).zero_pad(2)}"
}

expect clock_text(65s) == "1:05" and clock_text(0ms) == "0:00"
expect clock_text(24h - 1s) == "23 h 59 min"
