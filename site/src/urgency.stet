// Which gauge most needs a reading next. The page works this out, since the answer changes with
// time, whether or not there's a connection.
import ../../src/board { Station }

// The most urgent comes first. A gauge is silent when its condition is unknown.
pub table Urgency | rank: Int | label: Str {
  peak_and_silent | 0         | "Peak near, reading overdue"
  high_and_silent | 1         | "Overdue, last seen above danger"
  silent          | 2         | "Reading overdue"
  peak_near       | 3         | "Peak near, read recently"
}

const near = 12h

// `index` is the station's position.
pub data Need { index: Size, urgency: Urgency }

spec fn is_silent(station: Station, now: Moment) -> Bool {
  station.status.condition(now) is :unknown
}

spec fn is_peak_near(station: Station, now: Moment) -> Bool {
  any arrival in station.arrivals { arrival.expected_at - now <= 12h }
}

spec fn should_lead(station: Station, now: Moment) -> Bool {
  is_silent(station, now) and is_peak_near(station, now)
}

// Returns the gauges to ring about, with the most pressing first.
pub fn rank(stations: [Station], now: Moment) -> List<Need> {
  claim every need in result { need.index < stations.size }

  // A gauge that's been read lately isn't listed, unless its peak is near.
  claim every need in result {
    is_silent(stations[need.index], now) or is_peak_near(stations[need.index], now)
  }

  // No overdue gauge is left off, and nor is one whose peak is near.
  claim every i in 0..stations.size {
    if is_silent(stations[i], now) or is_peak_near(stations[i], now) {
      any need in result { need.index == i }
    }
  }

  // A gauge whose peak is near and whose reading is overdue only ever follows others like it.
  claim every later in 0..result.size {
    every earlier in 0..later {
      if should_lead(stations[result[later].index], now) {
        should_lead(stations[result[earlier].index], now)
      }
    }
  }

  var needs = List<Need>()
  for index, station in stations {
    invariant every need in needs {
      need.index < stations.size
        and (is_silent(stations[need.index], now) or is_peak_near(stations[need.index], now))
        and (need.urgency.rank == 0) == should_lead(stations[need.index], now)
    }

    if urgency_of(station, now) is some(urgency) { needs.push(Need { index, urgency }) }
  }

  // The second sort is stable, so the first settles its ties.
  needs.sort_by(need => tiebreak(stations[need.index], now))
  needs.sort_by(need => need.urgency.rank)
  needs
}

fn urgency_of(station: Station, now: Moment) -> Urgency? {
  status = station.status
  has_peak_near = station.arrivals.any(arrival => arrival.expected_at - now <= near)
  if status.condition(now) is not :unknown {
    return if has_peak_near { :peak_near } else { none }
  }

  if has_peak_near { return :peak_and_silent }
  was_high = status.latest is some(latest) and latest.level >= status.danger_mark
  if was_high { :high_and_silent } else { :silent }
}

// The sooner peak goes first, and then the older reading. Peaks that are already due count alike,
// since any of them may be at its gauge now.
fn tiebreak(station: Station, now: Moment) -> (Bool, Moment, Moment) {
  expected_at = station.arrivals.first()?.expected_at
  last_read = station.status.latest?.at else Moment.epoch()
  (expected_at is none, max(now, expected_at else now), last_read)
}
