// How long is left in the round.
import icons { Icon }
import ./server_clock { server_clock }

pub view Countdown(deadline: Moment) {
  live clock = server_clock()
  live left = max(0ms, deadline - @clock.now)

  <p class="countdown" class.urgent={@left <= 15s} role="timer">
    <Icon name={icons.timer}/>
    "{clock_text(@left)} left"
  </p>
}

// On a phone, this keeps the countdown's place until the clock starts.
pub view NoCountdown() {
  <p class="no-countdown">"The clock starts when someone locks in"</p>
}

fn clock_text(left: Duration) -> Text {
  seconds = left.ms() / 1000
  if seconds >= 3600 { return "{seconds / 3600} h {seconds % 3600 / 60} min" }
  "{seconds / 60}:{(seconds % 60).zero_pad(2)}"
}

expect clock_text(65s) == "1:05" and clock_text(0ms) == "0:00"
expect clock_text(24h - 1s) == "23 h 59 min"
