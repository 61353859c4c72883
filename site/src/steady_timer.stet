// A browser may slow a hidden page's timers to one a minute, but it leaves a worker's alone.
import browser
import tab

const tick_length = 250ms

var last_tick = Clock.monotonic()

// This is `sleep`, but it's on time in a hidden tab too, so long as a SteadyTimer is drawn.
pub fn sleep_steadily(time: Duration) {
  due = Clock.monotonic() + time
  await race(() => await sleep(time), () => { await until @last_tick >= due })
}

pub view SteadyTimer() {
  task tick_while_hidden {
    run while not tab.visible

    // A page that's being left is hidden too, for a moment, and needs no worker.
    await sleep(1s)
    _ = await Ticker.run()
  }
}

// A scene has no workers, so it fakes this.
pub port Ticker {
  run() within forever
}

pub data WorkerTicker {}

pub WorkerTicker is Ticker {
  fn run(self) -> Ticker.run {
    loop {
      ticker = Worker(start_ticking)
      on_exit(() => ticker.terminate())
      await race(() => await hear_ticks(ticker), () => { _ = await ticker.next_error() })

      // Its script couldn't be loaded, as when the server is out of reach.
      await sleep(4s)
    }
  }
}

fn hear_ticks(ticker: Worker) {
  loop {
    _ = await ticker.next_message()
    @last_tick = Clock.monotonic()
  }
}

// These two run in the worker.
fn start_ticking() { send_ticks() }

action send_ticks() {
  skip if running

  loop {
    await sleep(tick_length)
    dedicated_worker.post_message(none)
  }
}
