// The public board, which anyone may see.
import server/backend { Now }
import ../share/condition { Status }
import ../share/units { Hours, Level, Observation, in_hours }
import ./forecast { Post, Projection }
import ./peaks
import ./state { Gauge, State }

// A peak that's on its way to a gauge. The rest describes the gauge where it was seen.
pub data Arrival {
  expected_at: Moment,
  from_id: Text,
  from_name: Text,
  peak: Observation,
  danger_mark: Level,
  is_topped: Bool,
}

// A gauge as visitors see it. It has a Status and not a Condition, since a condition that was sent
// would stay on a page that had lost its connection. The arrivals are soonest first.
pub data Station {
  key id: Text,
  name: Text,
  district: Text,
  hours_from_above: Hours,  // This is 0 at the top of the river.
  status: Status,
  recent: List<Observation>,
  peaks: List<Observation>,
  arrivals: List<Arrival>,
}

// `as_of` is the server's time. The stations go from the top of the river down.
pub data River { as_of: Moment, stations: List<Station> }

// How far back to look for peaks, and how much of that each station is sent with.
const searched = 24h * 14
const recent = 24h * 3

export query river(db: State, now: Now) -> River by anyone { river_at(db, now) }

pub fn river_at(db: State, now: Moment) -> River {
  // With the exact time in it, the result would be sent to each open page every few seconds.
  as_of = now.round_down(1m)
  gauges = db.gauges_in_order()
  posts = gauges.map(((id, gauge)) => Post {
    downstream: gauge.downstream,
    peaks: peaks.find(db.observations(id, since: as_of - searched)).filter(it => not it.is_ripple),
  })

  var stations = List<Station>()
  for i, (id, gauge) in gauges {
    Gauge { name, district, danger_mark, fresh_hours, .. } = gauge
    readings = db.observations(id, since: as_of - recent)
    stations.push(Station {
      id,
      name,
      district,
      hours_from_above: in_hours(gauge.downstream - posts[max(0, i - 1)].downstream),
      status: Status { danger_mark, fresh_hours, latest: readings.last() },
      recent: readings,
      peaks: posts[i].peaks.map(peak => peak.top).filter(top => top.at >= as_of - recent),
      arrivals: forecast.project(posts, i, as_of).map(it => arrival(it, gauges)),
    })
  }

  River { as_of, stations }
}

fn arrival(projection: Projection, gauges: [(Text, Gauge)]) -> Arrival {
  (from_id, source) = gauges[projection.source]
  Arrival {
    expected_at: projection.expected_at,
    from_id,
    from_name: source.name,
    peak: projection.peak.top,
    danger_mark: source.danger_mark,
    is_topped: projection.peak.is_topped,
  }
}
