// The public board, which anyone may see.
import server/backend { Now }
import ../share/condition { Status }
import ../share/units { Hours, Level, Observation, in_hours }
import ./forecast { Post, Projection }
import ./peaks
import ./state { Gauge, State }

// A peak that's on its way to a gauge. The rest describes the gauge where it was seen.
pub data Arrival {
  expected_at: Moment,
  from_id: Text,
  from_name: Text,
  peak: Observation,
  danger_mark: Level,
  is_topped: Bool,
}

// A gauge as visitors see it. It has a Status and not a Condition, since a condition that was sent
// would stay on a page that had lost its connection. The arrivals are soonest first.
pub data Station {
  key id: Text,
  name: Text,
  district: Text,
  hours_from_above: Hours,  // This is 0 at the top of the river.
  status: Status,
  recent: List<Observation>,
  peaks: List<Observation>,
  arrivals: List<Arrival>,
}

// `as_of` is the server's time. The stations go from the top of the river down.
pub data River { as_of: Moment, stations: List<Station> }

// How far back to look for peaks, and how much of that each station is sent with.
const searched = 24h * 14
const recent = 24h * 3

// `latest` is the gauge's reading that was observed last. It's none only if there are no readings.
pub spec fn is_newest(db: State, id: Str, latest: Observation?) -> Bool {
  (if latest is some(last) { db.has_reading(id, last) }) and every it: Observation {
    if db.has_reading(id, it) { latest is some(last) and it.at <= last.at }
  }
}

// The station is a saved gauge, and has that gauge's own settings and newest reading.
pub spec fn is_up_to_date(station: Station, db: State) -> Bool {
  db.gauges.row(station.id) is some(gauge)
    and station.name == gauge.name
    and station.status.danger_mark == gauge.danger_mark
    and station.status.fresh_hours == gauge.fresh_hours
    and is_newest(db, station.id, station.status.latest)
}

export query river(db: State, now: Now) -> River by anyone {
  claim succeeds and result == river_at(db, now)

  river_at(db, now)
}

pub fn river_at(db: State, now: Moment) -> River {
  claim result.as_of <= now and now - result.as_of < 1m

  // Every gauge is on the board, from the top of the river down.
  claim result.stations.map(station => station.id) == db.gauges_in_order().map(((id, _)) => id)
  claim every id: Text {
    if db.gauges.row(id) is not none {
      any station in result.stations { station.id == id }
    }
  }

  claim every station in result.stations { is_up_to_date(station, db) }

  // With the exact time in it, the result would be sent to each open page every few seconds.
  as_of = now.round_down(1m)
  gauges = db.gauges_in_order()
  posts = gauges.map(((id, gauge)) => Post {
    downstream: gauge.downstream,
    peaks: peaks.find(db.observations(id, since: as_of - searched)).filter(it => not it.is_ripple),
  })

  var stations = List<Station>()
  for i, (id, gauge) in gauges {
    invariant stations.size == i
    invariant every k in 0..i {
      stations[k].id == gauges[k].0 and is_up_to_date(stations[k], db)
    }

    Gauge { name, district, danger_mark, fresh_hours, .. } = gauge
    readings = db.observations(id, since: as_of - recent)
    prove is_newest(db, id, readings.last())
    stations.push(Station {
      id,
      name,
      district,
      hours_from_above: in_hours(gauge.downstream - posts[max(0, i - 1)].downstream),
      status: Status { danger_mark, fresh_hours, latest: readings.last() },
      recent: readings,
      peaks: posts[i].peaks.map(peak => peak.top).filter(top => top.at >= as_of - recent),
      arrivals: forecast.project(posts, i, as_of).map(it => arrival(it, gauges)),
    })
  }

  River { as_of, stations }
}

fn arrival(projection: Projection, gauges: [(Text, Gauge)]) -> Arrival {
  (from_id, source) = gauges[projection.source]
  Arrival {
    expected_at: projection.expected_at,
    from_id,
    from_name: source.name,
    peak: projection.peak.top,
    danger_mark: source.danger_mark,
    is_topped: projection.peak.is_topped,
  }
}
