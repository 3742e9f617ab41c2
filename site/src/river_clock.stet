// The time that the screens go by. It's set from the server's, since a phone's clock may be hours
// out. It then runs on by itself, so that a gauge still becomes overdue on a page that has lost its
// connection.
import ../../src/board

// What the device's two clocks say. Either may be far out, so they only measure how long has
// passed.
data DeviceTime { wall: Moment, steady: MonotonicTime }

fn device_time() -> DeviceTime { DeviceTime { wall: Clock.now(), steady: Clock.monotonic() } }

// The wall clock can be set back, and the steady one can stop while the device sleeps.
fn DeviceTime.since(self, earlier: DeviceTime) -> Duration {
  max(@wall - earlier.wall, @steady - earlier.steady)
}

// The server's time at the last tick, and the device's then.
data Reckoning { time: Moment, device: DeviceTime }

fn Reckoning.updated(self) -> Reckoning {
  device = device_time()
  Reckoning { time: @time + device.since(@device), device }
}

// This outlasts a screen, since Back can bring up an old result.
var reckoning: Reckoning? = none

// The clock may start as far behind as the server's answer took to come.
const slowest_answer = 30s

// A screen's own result can't set the clock, since it may have waited any time for the page's
// scripts. Returns none unless the answer is prompt.
fn ask_the_server() -> Reckoning? {
  asked = device_time()
  time = await Server.board.time() catch _ { return none }
  answered = device_time()
  if answered.since(asked) > slowest_answer { return none }
  Reckoning { time, device: answered }
}

// Draws a screen's `content` by the time now. Until the clock is running it draws only "Loading…",
// as in the first screen that the server sends, since the rest of the page may never come to keep
// that true. `as_of` is the server's time in the result that's being shown.
pub view RiverClock(as_of: Moment, content: view(Moment)) {
  var ticked = river_time_now()
  live now: Moment? = @ticked.map(time => max(as_of, time))

  task set {
    restart on as_of

    loop {
      if await ask_the_server() is some(answer) {
        @reckoning = answer
        @ticked = river_time_now()
        return
      }

      await sleep(3s)
    }
  }

  task tick {
    loop {
      await sleep(10s)
      @reckoning = @reckoning.map(last => last.updated())
      @ticked = river_time_now()
    }
  }

  if @now is some(now) { content(now) } else { <p class="empty" role="status">"Loading…"</p> }
}

// For a handler to record, since a screen's `now` is hours old for a moment after the device wakes.
// It's none until the clock has been set.
pub fn river_time_now() -> Moment? { (try @reckoning).updated().time.round_down(1m) }
