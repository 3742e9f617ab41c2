// The time that the screens go by.

// It starts from the server's time, since a phone's clock may be hours out. It then runs on by
// itself, so that a gauge still becomes overdue on a page that has lost its connection.
pub helper river_clock(as_of: Moment) {
  var ticked = Moment.epoch()
  pub live now = max(as_of, @ticked)

  task tick {
    restart on as_of

    heard_at = Clock.now()
    loop {
      @ticked = as_of + (Clock.now() - heard_at).abs().round_down(1m)
      await sleep(10s)
    }
  }
}
