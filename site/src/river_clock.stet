// The time that the screens go by. It starts from the server's, since a phone's clock may be hours
// out. It then runs on by itself, so that a gauge still becomes overdue on a page that has lost its
// connection.

// The server's newest time, how long had passed since then at the last tick, and what the device's
// two clocks said at that tick.
data Reckoning { heard: Moment, passed: Duration, wall: Moment, steady: MonotonicTime }

// The wall clock can be set back, and the steady one can stop while the device sleeps.
fn Reckoning.updated(self) -> Reckoning {
  (wall, steady) = (Clock.now(), Clock.monotonic())
  Reckoning { ..self, passed: @passed + max(wall - @wall, steady - @steady), wall, steady }
}

fn Reckoning.time(self) -> Moment { @heard + @passed.round_down(1m) }

// This outlasts a screen, since Back can bring up an old result.
var reckoning: Reckoning? = none

// `as_of` is the server's time in the result that's being shown.
pub helper river_clock(as_of: Moment) {
  var ticked = Moment.epoch()
  pub live now = max(as_of, @ticked)

  task tick {
    restart on as_of

    if @reckoning is not some(last) or last.heard < as_of {
      @reckoning = Reckoning {
        heard: as_of,
        passed: 0s,
        wall: Clock.now(),
        steady: Clock.monotonic(),
      }
    }

    while @reckoning is some(last) {
      next = last.updated()
      @ticked = next.time()
      @reckoning = next
      await sleep(10s)
    }
  }
}

// For a handler to record, since a screen's `now` is hours old for a moment after the device wakes.
// It's none until a screen's clock has started.
pub fn river_time_now() -> Moment? { (try @reckoning).updated().time() }
