// The time that's left for a turn, or a break.
import icons { Icon }
import tab
import ../../src/playing

pub view Countdown(deadline: Moment) {
  var now = Clock.now()

  // How far the server's clock is ahead of this device's.
  var lead = 0s

  // One measurement may be slow or fail, and a device's clock may be set at any time.
  task synchronize {
    run while tab.visible

    loop {
      // Counting from the question means that a slow answer never shows more time than there is.
      asked = Clock.now()
      @lead = (await Server.playing.time() - asked) catch _ { @lead }
      await sleep(10s)
    }
  }

  task tick {
    restart on deadline

    loop {
      @now = Clock.now()
      await sleep(250ms)
    }
  }

  live seconds = seconds_left(deadline, @now, @lead)

  <p class="countdown" class.urgent={@seconds <= 10} role="timer" aria-label="Time left">
    <Icon name={icons.timer}/>
    {clock_face(@seconds)}
  </p>
}

fn seconds_left(deadline: Moment, device_time: Moment, lead: Duration) -> Int {
  max(0, (deadline - device_time - lead).ms().ceil_div(1000))
}

expect seconds_left(Moment.epoch() + 2m, Moment.epoch(), lead: 30s) == 90
expect seconds_left(Moment.epoch() + 2m, Moment.epoch(), lead: 3m) == 0

fn clock_face(seconds: Int) -> Text {
  if seconds >= 3600 { return "{seconds / 3600} h {seconds % 3600 / 60} min" }
  "{seconds / 60}:{(seconds % 60).zero_pad(2)}"
}

expect clock_face(65) == "1:05"
expect clock_face(86_399) == "23 h 59 min"
