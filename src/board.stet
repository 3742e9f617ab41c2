// The public board, which anyone may see.
part board_promises

import server/backend { Now }
import ../share/condition { Status }
import ../share/estimate { Estimate }
import ../share/trend { Trend }
import ../share/units { Hours, Level, Observation, in_hours }
import ./estimating { Pair }
import ./forecast { Post, Projection }
import ./peaks
import ./peaks { Turn }
import ./state { Gauge, PastFlood, State }
import ./trends

// A peak that's on its way to a gauge, with when and how high it should be there. The rest
// describes the gauge where it was seen.
pub data Arrival {
  expected_at: Moment,
  estimate: Estimate,
  from_id: Text,
  from_name: Text,
  peak: Observation,
  danger_mark: Level,
  is_topped: Bool,
}

// A gauge as visitors see it. It has a Status and not a Condition, since a condition that was sent
// would stay on a page that had lost its connection. The arrivals are soonest first.
pub data Station {
  key id: Text,
  name: Text,
  district: Text,
  hours_from_above: Hours,  // This is 0 at the top of the river.
  status: Status,
  trend: Trend?,
  recent: List<Observation>,
  peaks: List<Observation>,
  arrivals: List<Arrival>,
}

// `as_of` is the server's time. The stations go from the top of the river down.
pub data River { as_of: Moment, stations: List<Station> }

// How far back to look for peaks, and how much of that each station is sent with.
const searched = 24h * 14
const recent = 24h * 3

export query river(db: State, now: Now) -> River by anyone {
  claim succeeds and result == river_at(db, now)

  river_at(db, now)
}

// Each page sets its clock by this.
export query time(now: Now) -> Moment by anyone { now }

pub fn river_at(db: State, now: Moment) -> River {
  claim result.as_of <= now and now - result.as_of < 1m

  // Every gauge is on the board, from the top of the river down.
  claim result.stations.map(station => station.id) == db.gauges_in_order().map(((id, _)) => id)
  claim every id: Text {
    if db.gauges.row(id) is not none {
      any station in result.stations { station.id == id }
    }
  }

  claim every station in result.stations { is_up_to_date(station, db) }

  // Each is told of just the peaks that are on their way to it, out of those in the saved readings.
  spec listed = db.gauges_in_order()
  spec followed = posts_of(db, listed, result.as_of)
  claim are_posts_of(followed, db, listed, result.as_of)
  claim every i in 0..listed.size {
    are_arrivals_at(result.stations[i].arrivals, listed, followed, i, result.as_of)
  }

  // Each estimate is from the saved floods and danger marks, and the station's newest reading.
  claim every station in result.stations {
    every it in station.arrivals {
      is_estimated(it, db.floods.all().values(), station.id, station.status)
    }
  }

  // Each trend is from the station's own saved readings, up to its newest.
  claim every station in result.stations { has_own_trend(station, db) }

  // With the exact time in it, the result would be sent to each open page every few seconds.
  as_of = now.round_down(1m)
  gauges = db.gauges_in_order()
  posts = posts_of(db, gauges, as_of)
  floods = db.floods.all().values()

  var stations = List<Station>()
  for i, (id, gauge) in gauges {
    invariant stations.size == i
    invariant every k in 0..i {
      stations[k].id == gauges[k].0 and is_up_to_date(stations[k], db)
    }

    invariant every k in 0..i {
      are_arrivals_at(stations[k].arrivals, gauges, posts, k, as_of)
    }

    Gauge { name, district, danger_mark, fresh_hours, .. } = gauge
    readings = db.observations(id, since: as_of - recent)
    prove is_newest(db, id, readings.last())
    status = Status { danger_mark, fresh_hours, latest: readings.last() }
    stations.push(Station {
      id,
      name,
      district,
      hours_from_above: in_hours(gauge.downstream - posts[max(0, i - 1)].downstream),
      status,
      trend: trends.at_gauge(db, id, status.latest),
      recent: readings,
      peaks: posts[i].peaks.map(peak => peak.top).filter(top => top.at >= as_of - recent),
      arrivals: arrivals_at(gauges, posts, floods, i, status, as_of),
    })
  }

  River { as_of, stations }
}

fn posts_of(db: State, gauges: [(Text, Gauge)], now: Moment) -> List<Post> {
  claim are_posts_of(result, db, gauges, now)

  gauges.map(((id, gauge)) => post_of(db, id, gauge, now))
}

fn post_of(db: State, id: Str, gauge: Gauge, now: Moment) -> Post {
  claim is_post_of(result, db, id, gauge, now)

  readings = db.observations(id, since: now - searched)
  turns = peaks.find_turns(readings)
  Post {
    downstream: gauge.downstream,
    danger_mark: gauge.danger_mark,
    readings,
    peaks: turns.filter(it => not it.is_ripple(gauge.danger_mark)),
    overtaken: turns.filter(it => it.beside is :rising_water and it.is_ripple(gauge.danger_mark)),
  }
}

fn arrivals_at(
  gauges: [(Text, Gauge)],
  posts: [Post],
  floods: [PastFlood],
  target: Size,
  status: Status,
  now: Moment,
) -> List<Arrival> {
  require target < gauges.size and posts.size == gauges.size
  proved require every i in 0..gauges.size { posts[i].downstream == gauges[i].1.downstream }

  claim are_arrivals_at(result, gauges, posts, target, now)
  claim every it in result { is_estimated(it, floods, gauges[target].0, status) }

  forecast.project(posts, target, now)
    .map(it => arrival(it, gauges, floods, gauges[target].0, status))
}

fn arrival(
  projection: Projection,
  gauges: [(Text, Gauge)],
  floods: [PastFlood],
  waiting_id: Str,
  waiting: Status,
) -> Arrival {
  (from_id, source) = gauges[projection.source]
  pairs = floods.filter_map(flood => pair_of(flood, from_id, waiting_id))
  Arrival {
    expected_at: projection.expected_at,
    estimate: estimating.for_peak(projection.peak.top, source.danger_mark, waiting, pairs),
    from_id,
    from_name: source.name,
    peak: projection.peak.top,
    danger_mark: source.danger_mark,
    is_topped: projection.peak.is_topped,
  }
}

fn pair_of(flood: PastFlood, source_id: Str, waiting_id: Str) -> Pair? {
  claim (result is not none) == (flood.levels.has(source_id) and flood.levels.has(waiting_id))
  claim if result is some(pair) {
    flood.levels.get(source_id) == pair.source and flood.levels.get(waiting_id) == pair.waiting
  }

  Pair { source: try flood.levels.get(source_id), waiting: try flood.levels.get(waiting_id) }
}

// The rest is never run. It says what the claims above mean, and is kept apart from the code so
// that one slip can't change both.

// `latest` is the gauge's reading that was observed last. It's none only if there are no readings.
spec fn is_newest(db: State, id: Str, latest: Observation?) -> Bool {
  (if latest is some(last) { db.has_reading(id, last) }) and every it: Observation {
    if db.has_reading(id, it) { latest is some(last) and it.at <= last.at }
  }
}

// The station is a saved gauge, and has that gauge's own settings and newest reading.
spec fn is_up_to_date(station: Station, db: State) -> Bool {
  db.gauges.row(station.id) is some(gauge)
    and station.name == gauge.name
    and station.status.danger_mark == gauge.danger_mark
    and station.status.fresh_hours == gauge.fresh_hours
    and is_newest(db, station.id, station.status.latest)
}

spec fn has_own_trend(station: Station, db: State) -> Bool {
  match station.status.latest {
    some(newest) => trends.is_trend_to(newest, station.trend, db, station.id)
    none => station.trend is none
  }
}

// The readings in which a gauge's peaks are looked for.
spec fn fortnight(db: State, id: Str, now: Moment) -> [Observation] {
  db.observations(id, since: now - 24h * 14)
}

// These are all of the peaks in the readings that aren't ripples, and no others.
spec fn are_peaks_of(found: [Turn], readings: [Observation], danger_mark: Level) -> Bool {
  (every peak in found {
    peaks.is_true_of(peak, readings)
      and readings.has(peak.rise)
      and readings.has(peak.fall)
      and peaks.is_peak(readings, peak.top, danger_mark)
  })
    and every top in readings {
      if peaks.is_peak(readings, top, danger_mark) {
        any peak in found { peak.top == top }
      }
    }
}

spec fn is_post_of(post: Post, db: State, id: Str, gauge: Gauge, now: Moment) -> Bool {
  post.downstream == gauge.downstream
    and post.danger_mark == gauge.danger_mark
    and post.readings == fortnight(db, id, now)
    and db.are_readings_since(fortnight(db, id, now), id, now - 24h * 14)
    and are_peaks_of(post.peaks, fortnight(db, id, now), gauge.danger_mark)
    and every it in post.overtaken {
      peaks.is_true_of(it, fortnight(db, id, now))
        and it.beside is :rising_water
        and not post.peaks.has(it)
    }
}

spec fn are_posts_of(posts: [Post], db: State, gauges: [(Text, Gauge)], now: Moment) -> Bool {
  posts.size == gauges.size
    and every i in 0..gauges.size { is_post_of(posts[i], db, gauges[i].0, gauges[i].1, now) }
}

// The arrival tells of this peak, which was seen at the gauge `source`.
spec fn tells_of(arrival: Arrival, peak: Turn, source: (Text, Gauge), target: Gauge) -> Bool {
  arrival.peak == peak.top
    and arrival.is_topped == peak.is_topped
    and arrival.from_id == source.0
    and arrival.from_name == source.1.name
    and arrival.danger_mark == source.1.danger_mark
    and arrival.expected_at == peak.top.at + (target.downstream - source.1.downstream)
}

// These are all of the peaks that are on their way to `target`, and no others, soonest first.
spec fn are_arrivals_at(
  arrivals: [Arrival],
  gauges: [(Text, Gauge)],
  posts: [Post],
  target: Int,
  now: Moment,
) -> Bool {
  require 0 <= target < gauges.size and posts.size == gauges.size

  has_no_other = every it in arrivals {
    any source in 0..target {
      any peak in posts[source].peaks {
        forecast.is_on_its_way(posts, source, peak, target, now)
          and tells_of(it, peak, gauges[source], gauges[target].1)
      }
    }
  }

  has_all = every source in 0..target {
    every peak in posts[source].peaks {
      if forecast.is_on_its_way(posts, source, peak, target, now) {
        any it in arrivals { tells_of(it, peak, gauges[source], gauges[target].1) }
      }
    }
  }

  has_all and has_no_other and are_soonest_first(arrivals)
}

// The estimate is worked from just those floods that have a level at the source and at the gauge
// `id`.
spec fn is_estimated(arrival: Arrival, floods: [PastFlood], id: Str, status: Status) -> Bool {
  pairs = floods.filter_map(flood => pair_of(flood, arrival.from_id, id))
  arrival.estimate == estimating.for_peak(arrival.peak, arrival.danger_mark, status, pairs)
}

spec fn are_soonest_first(arrivals: [Arrival]) -> Bool {
  every j in 0..arrivals.size {
    every i in 0..j { arrivals[i].expected_at <= arrivals[j].expected_at }
  }
}
