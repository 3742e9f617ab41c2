// Finding how the water at a gauge has moved lately.
import ../share/trend { Trend }
import ../share/units { Observation }
import ./state { State }

// The two readings that are compared are at least and at most this far apart.
const shortest_span = 3h
const longest_span = 48h

// `newest` is the gauge's newest reading, which may be older than any that its chart has.
pub fn at_gauge(db: State, id: Str, newest: Observation?) -> Trend? {
  claim if newest is some(it) { is_trend_to(it, result, db, id) } else { result is none }

  last = try newest
  readings = db.observations(id, since: last.at - shortest_span)
  earlier = try readings.last_where(it => last.at - it.at >= shortest_span)
  if last.at - earlier.at > longest_span { return none }
  Trend { change: last.level - earlier.level, since: earlier.at }
}

// The rest is never run. It says what the claim above means, and is kept apart from the code so
// that one slip can't change both.

// The trend is from the latest saved reading that's 3 to 48 hours before `newest`. It's none only
// if there's no such reading.
pub spec fn is_trend_to(newest: Observation, trend: Trend?, db: State, id: Str) -> Bool {
  is_real = if trend is some(found) {
    any earlier: Observation {
      is_comparable(earlier, newest, db, id)
        and found.since == earlier.at
        and found.change == newest.level - earlier.level
    }
  }

  is_real and every it: Observation {
    if is_comparable(it, newest, db, id) { trend is some(found) and it.at <= found.since }
  }
}

spec fn is_comparable(earlier: Observation, newest: Observation, db: State, id: Str) -> Bool {
  db.has_reading(id, earlier) and 3h <= newest.at - earlier.at <= 48h
}
