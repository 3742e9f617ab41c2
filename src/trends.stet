// Finding how the water at a gauge has moved lately.
import ../share/trend { Trend }
import ../share/units { Metres, Observation }
import ./state { State }

// The two readings that are compared are at least and at most this far apart.
const shortest_span = 3h
const longest_span = 48h

// Water that has come up this far from its lowest between those two readings has turned.
const real_rise: Metres = 0.10

// `newest` is the gauge's newest reading, which may be older than any that its chart has.
pub fn at_gauge(db: State, id: Str, newest: Observation?) -> Trend? {
  claim if newest is some(it) { is_trend_to(it, result, db, id) } else { result is none }

  last = try newest
  readings = db.observations(id, since: last.at - shortest_span)
  earlier = try readings.last_where(it => last.at - it.at >= shortest_span)
  if last.at - earlier.at > longest_span { return none }
  overall = measured(earlier, last)
  if overall.direction() is :rising { return overall }

  between = readings.filter(it => earlier.at < it.at < last.at)
  lowest = between.min_by(it => (it.level, last.at - it.at)) else return overall
  if last.level - lowest.level >= real_rise { measured(lowest, last) } else { overall }
}

fn measured(from: Observation, to: Observation) -> Trend {
  Trend { change: to.level - from.level, since: from.at }
}

// The rest is never run. It says what the claim above means, and is kept apart from the code so
// that one slip can't change both.

// The trend is from the latest saved reading that's 3 to 48 hours before `newest`, or from the
// lowest since if the water has turned. It's none only if there's no such earlier reading.
pub spec fn is_trend_to(newest: Observation, trend: Trend?, db: State, id: Str) -> Bool {
  found = trend else return every it: Observation { not is_comparable(it, newest, db, id) }
  any earlier: Observation {
    is_comparable(earlier, newest, db, id)
      and (every it: Observation {
        if is_comparable(it, newest, db, id) { it.at <= earlier.at }
      })
      and if has_turned(earlier, newest, db, id) {
        any low: Observation {
          is_lowest(low, earlier, newest, db, id) and spans(found, low, newest)
        }
      } else {
        spans(found, earlier, newest)
      }
  }
}

spec fn is_comparable(earlier: Observation, newest: Observation, db: State, id: Str) -> Bool {
  db.has_reading(id, earlier) and 3h <= newest.at - earlier.at <= 48h
}

// `newest` is under 3 cm over `earlier`, but 10 cm or more over a reading between the two.
spec fn has_turned(earlier: Observation, newest: Observation, db: State, id: Str) -> Bool {
  newest.level - earlier.level < 0.03 and any it: Observation {
    db.has_reading(id, it) and earlier.at < it.at < newest.at and newest.level - it.level >= 0.10
  }
}

// Of the readings between the other two, none is under `low`, and no later one is as low.
spec fn is_lowest(
  low: Observation,
  earlier: Observation,
  newest: Observation,
  db: State,
  id: Str,
) -> Bool {
  db.has_reading(id, low) and earlier.at < low.at < newest.at and every it: Observation {
    if db.has_reading(id, it) and earlier.at < it.at < newest.at {
      it.level > low.level or (it.level == low.level and it.at <= low.at)
    }
  }
}

spec fn spans(trend: Trend, from: Observation, to: Observation) -> Bool {
  trend.since == from.at and trend.change == to.level - from.level
}
