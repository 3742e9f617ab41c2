// The time that the screens go by. It starts from the server's, since a phone's clock may be hours
// out. It then runs on by itself, so that a gauge still becomes overdue on a page that has lost its
// connection.

// The server's newest time, and what the device's clock said as that came. This outlasts a screen,
// since Back can bring up an old result.
var last_heard: (Moment, Moment)? = none

// `as_of` is the server's time in the result that's being shown.
pub helper river_clock(as_of: Moment) {
  var ticked = Moment.epoch()
  pub live now = max(as_of, @ticked)

  task tick {
    restart on as_of

    if @last_heard is not some((server_time, _)) or server_time < as_of {
      @last_heard = (as_of, Clock.now())
    }

    while @last_heard is some((server_time, device_time)) {
      @ticked = server_time + (Clock.now() - device_time).abs().round_down(1m)
      await sleep(10s)
    }
  }
}
