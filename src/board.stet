// The public board, which anyone may see.
import server/backend { Now }
import ../share/condition { Status }
import ../share/units { Observation }
import ./peaks
import ./state { Gauge, State }

// A gauge as visitors see it. It has a Status and not a Condition, since a condition that was sent
// would stay on a page that had lost its connection. `recent` and `peaks` cover three days.
pub data Station {
  key id: Text,
  name: Text,
  district: Text,
  status: Status,
  recent: List<Observation>,
  peaks: List<Observation>,
}

// `as_of` is the server's time. The stations go from the top of the river down.
pub data River { as_of: Moment, stations: List<Station> }

export query river(db: State, now: Now) -> River by anyone {
  as_of = to_the_minute(now)
  River {
    as_of,
    stations: db.gauges_in_order().map(((id, gauge)) => station(db, id, gauge, as_of)),
  }
}

// With the exact time in it, a query's result would be sent to each open page every few seconds.
pub fn to_the_minute(now: Moment) -> Moment { now.round_down(1m) }

pub fn station(db: State, id: Str, gauge: Gauge, now: Moment) -> Station {
  Gauge { name, district, danger_mark, fresh_hours, .. } = gauge
  recent = db.observations(id, since: now - 72h)
  status = Status { danger_mark, fresh_hours, latest: recent.last() }
  Station { id, name, district, status, recent, peaks: peaks.find(recent).map(peak => peak.top) }
}
