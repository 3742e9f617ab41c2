// Finding how the water at a gauge has moved lately.
import ../share/trend { Trend }
import ../share/units { Observation }
import ./state { State }

// The two readings that are compared are at least and at most this far apart.
const shortest_span = 3h
const longest_span = 48h

// `newest` is the gauge's newest reading, which may be older than any that its chart has.
pub fn at_gauge(db: State, id: Str, newest: Observation?) -> Trend? {
  last = try newest
  readings = db.observations(id, since: last.at - shortest_span)
  earlier = try readings.last_where(it => last.at - it.at >= shortest_span)
  if last.at - earlier.at > longest_span { return none }
  Trend { change: last.level - earlier.level, since: earlier.at }
}
