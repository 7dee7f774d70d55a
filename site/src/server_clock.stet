// The server's clock decides when a round pops, and this device's may be wrong.
import ../../src/play

pub helper server_clock() {
  var device_now = device_time()
  var server_lead = 0ms
  pub live now = @device_now + @server_lead

  task tick {
    loop {
      await sleep(1s)
      @device_now = device_time()
    }
  }

  // It keeps asking, since a call can fail, and either clock can be put right during a round.
  task check_clock {
    loop {
      @server_lead = (await Server.play.time() - device_time()) catch _ { @server_lead }
      await sleep(30s)
    }
  }
}

// app.stet claims that the page reads the device's clock only here.
fn device_time() -> Moment { Clock.now() }
