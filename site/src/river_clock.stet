// The time that the screens go by. It starts from the server's, since a phone's clock may be hours
// out. It then runs on by itself, so that a gauge still becomes overdue on a page that has lost its
// connection.

// The server's newest time, how long had passed since then at the last tick, and what the device's
// two clocks said at that tick.
data Reckoning { heard: Moment, passed: Duration, wall: Moment, steady: MonotonicTime }

// This outlasts a screen, since Back can bring up an old result.
var reckoning: Reckoning? = none

// `as_of` is the server's time in the result that's being shown.
pub helper river_clock(as_of: Moment) {
  var ticked = Moment.epoch()
  pub live now = max(as_of, @ticked)

  task tick {
    restart on as_of

    if @reckoning is not some(last) or last.heard < as_of {
      @reckoning = Reckoning {
        heard: as_of,
        passed: 0s,
        wall: Clock.now(),
        steady: Clock.monotonic(),
      }
    }

    while @reckoning is some(last) {
      // The wall clock can be set back, and the steady one can stop while the device sleeps.
      (wall, steady) = (Clock.now(), Clock.monotonic())
      passed = last.passed + max(wall - last.wall, steady - last.steady)
      @ticked = last.heard + passed.round_down(1m)
      @reckoning = Reckoning { ..last, passed, wall, steady }
      await sleep(10s)
    }
  }
}
