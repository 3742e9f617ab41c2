// The time that the screens go by. It's set from the server's, since a phone's clock may be hours
// out. It then runs on by itself, so that a gauge still becomes overdue on a page that has lost its
// connection.
import ../../src/board

// The server's time at the last tick, and what the device's two clocks said then.
data Reckoning { time: Moment, wall: Moment, steady: MonotonicTime }

fn starting_from(time: Moment) -> Reckoning {
  Reckoning { time, wall: Clock.now(), steady: Clock.monotonic() }
}

// The wall clock can be set back, and the steady one can stop while the device sleeps.
fn Reckoning.updated(self) -> Reckoning {
  next = starting_from(@time)
  Reckoning { ..next, time: @time + max(next.wall - @wall, next.steady - @steady) }
}

// This outlasts a screen, since Back can bring up an old result.
var reckoning: Reckoning? = none

// The clock may start as far behind as the server's answer took to come.
const slowest_answer = 30s

// A screen's own result can't set the clock, since it may have waited any time for the page's
// scripts. Returns none unless the answer is prompt.
fn ask_the_server() -> Reckoning? {
  stopwatch = starting_from(Moment.epoch())
  time = await Server.board.time() catch _ { return none }
  if stopwatch.updated().time - stopwatch.time > slowest_answer { return none }
  starting_from(time)
}

// `as_of` is the server's time in the result that's being shown.
pub helper river_clock(as_of: Moment) {
  var ticked = river_time_now()

  // This is none until the clock is running, as in the first screen that the server draws. Nothing
  // that time can make untrue is shown till then, since the rest of the page may never come.
  pub live now: Moment? = @ticked.map(time => max(as_of, time))

  task set {
    restart on as_of

    loop {
      if await ask_the_server() is some(answer) {
        @reckoning = answer
        @ticked = river_time_now()
        return
      }

      await sleep(3s)
    }
  }

  task tick {
    loop {
      await sleep(10s)
      @reckoning = @reckoning.map(last => last.updated())
      @ticked = river_time_now()
    }
  }
}

// For a handler to record, since a screen's `now` is hours old for a moment after the device wakes.
// It's none until the clock has been set.
pub fn river_time_now() -> Moment? { (try @reckoning).updated().time.round_down(1m) }

// A screen shows this while its clock has no time.
pub view Loading() { <p class="empty" role="status">"Loading…"</p> }
