// Which gauge most needs a reading next. The page works this out, since the answer changes with
// time, whether or not there's a connection.
import ../../src/board { Arrival, Station }

// The most urgent comes first. A gauge is silent when its condition is unknown.
pub table Urgency | rank: Int | label: Str {
  peak_and_silent | 0         | "Peak near, reading overdue"
  high_and_silent | 1         | "Overdue, last seen above danger"
  silent          | 2         | "Reading overdue"
  peak_near       | 3         | "Peak near, read recently"
}

const near = 12h

// `index` is the station's position.
pub data Need { index: Size, urgency: Urgency }

// Returns the gauges to ring about, with the most pressing first.
pub fn rank(stations: [Station], now: Moment) -> List<Need> {
  claim every need in result { need.index < stations.size }

  // A gauge that's been read lately isn't listed, unless its peak is near.
  claim every need in result {
    is_silent(stations[need.index], now) or is_peak_near(stations[need.index], now)
  }

  // No overdue gauge is left off, and nor is one whose peak is near.
  claim every i in 0..stations.size {
    if is_silent(stations[i], now) or is_peak_near(stations[i], now) {
      any need in result { need.index == i }
    }
  }

  // A gauge whose peak is near and whose reading is overdue only ever follows others like it.
  claim every later in 0..result.size {
    every earlier in 0..later {
      if should_lead(stations[result[later].index], now) {
        should_lead(stations[result[earlier].index], now)
      }
    }
  }

  claim every need in result { is_reason(need.urgency, stations[need.index], now) }

  // The whole list is in order, and so no gauge is on it twice.
  claim every later in 0..result.size {
    every earlier in 0..later { goes_before(result[earlier], result[later], stations, now) }
  }

  var needs = List<Need>()
  for index, station in stations {
    invariant every need in needs {
      need.index < stations.size
        and (is_silent(stations[need.index], now) or is_peak_near(stations[need.index], now))
        and (need.urgency.rank == 0) == should_lead(stations[need.index], now)
        and is_reason(need.urgency, stations[need.index], now)
        and need.index < index
    }

    invariant every j in 0..needs.size {
      every i in 0..j { needs[i].index < needs[j].index }
    }

    if urgency_of(station, now) is some(urgency) { needs.push(Need { index, urgency }) }
  }

  // Each sort is stable, so the one before settles its ties.
  needs.sort_by(need => tiebreak(stations[need.index], now))
  needs.sort_by(need => serious_first(stations[need.index], now))
  prove every j in 0..needs.size {
    every i in 0..j { leads_in_group(needs[i], needs[j], stations, now) }
  }

  needs.sort_by(need => need.urgency.rank)
  needs
}

fn urgency_of(station: Station, now: Moment) -> Urgency? {
  status = station.status
  has_peak_near = station.arrivals.any(arrival => arrival.expected_at - now <= near)
  if status.condition(now) is not :unknown {
    return if has_peak_near { :peak_near } else { none }
  }

  if has_peak_near { return :peak_and_silent }
  was_high = status.latest is some(latest) and latest.level >= status.danger_mark
  if was_high { :high_and_silent } else { :silent }
}

// Gauges that expect a serious peak go first, by which has the sooner one.
fn serious_first(station: Station, now: Moment) -> (Bool, Moment) {
  claim result
    == if first_serious(station) is some(it) {
      (false, max(now, it.expected_at))
    } else {
      (true, now)
    }

  serious = station.arrivals.first_where(it => it.estimate.is_serious(station.status.danger_mark))
  (serious is none, max(now, serious?.expected_at else now))
}

// The sooner peak goes first, and then the older reading. Peaks that are already due count alike,
// since any of them may be at its gauge now.
fn tiebreak(station: Station, now: Moment) -> (Bool, Moment, Bool, Moment) {
  expected_at = station.arrivals.first()?.expected_at
  last_read = station.status.latest?.at
  (expected_at is none, max(now, expected_at else now), last_read is not none, last_read else now)
}

// The rest is never run. It says what the claims above mean, and is kept apart from the code so
// that one slip can't change both.

spec fn is_silent(station: Station, now: Moment) -> Bool {
  station.status.condition(now) is :unknown
}

spec fn is_peak_near(station: Station, now: Moment) -> Bool {
  any arrival in station.arrivals { arrival.expected_at - now <= 12h }
}

spec fn should_lead(station: Station, now: Moment) -> Bool {
  is_silent(station, now) and is_peak_near(station, now)
}

spec fn was_above_danger(station: Station) -> Bool {
  station.status.latest is some(last) and last.level >= station.status.danger_mark
}

// The reason is true of the gauge, and a more urgent one isn't.
spec fn is_reason(urgency: Urgency, station: Station, now: Moment) -> Bool {
  (is_overdue, is_near) = (is_silent(station, now), is_peak_near(station, now))
  match urgency {
    :peak_and_silent => is_overdue and is_near
    :high_and_silent => is_overdue and not is_near and was_above_danger(station)
    :silent => is_overdue and not is_near and not was_above_danger(station)
    :peak_near => not is_overdue and is_near
  }
}

// This is the order in NOTES.md. It doesn't use the column `rank`, so that a slip there is caught.
spec fn is_more_urgent(a: Urgency, b: Urgency) -> Bool {
  (a, b) is (:peak_and_silent, :high_and_silent | :silent | :peak_near)
    | (:high_and_silent, :silent | :peak_near)
    | (:silent, :peak_near)
}

// The board sends a gauge's arrivals soonest first.
spec fn has_sooner_peak(a: Station, b: Station, now: Moment) -> Bool {
  is_sooner(a.arrivals.first(), b.arrivals.first(), now)
}

spec fn first_serious(station: Station) -> Arrival? {
  station.arrivals.first_where(it => station.status.danger_mark - it.estimate.height <= 0.50)
}

// One that's already due is no sooner than another.
spec fn is_sooner(a: Arrival?, b: Arrival?, now: Moment) -> Bool {
  match (a, b) {
    (some(at_a), some(at_b)) => at_a.expected_at < at_b.expected_at and now < at_b.expected_at
    (some(_), none) => true
    (none, _) => false
  }
}

spec fn has_older_reading(a: Station, b: Station) -> Bool {
  match (a.status.latest, b.status.latest) {
    (some(of_a), some(of_b)) => of_a.at < of_b.at
    (none, some(_)) => true
    (_, none) => false
  }
}

spec fn goes_before(first: Need, second: Need, stations: [Station], now: Moment) -> Bool {
  require first.index < stations.size and second.index < stations.size

  if first.urgency != second.urgency { return is_more_urgent(first.urgency, second.urgency) }
  leads_in_group(first, second, stations, now)
}

spec fn leads_in_group(first: Need, second: Need, stations: [Station], now: Moment) -> Bool {
  require first.index < stations.size and second.index < stations.size

  (a, b) = (stations[first.index], stations[second.index])
  if is_sooner(first_serious(a), first_serious(b), now) { return true }
  if is_sooner(first_serious(b), first_serious(a), now) { return false }
  wins_tie(first, second, stations, now)
}

spec fn wins_tie(first: Need, second: Need, stations: [Station], now: Moment) -> Bool {
  require first.index < stations.size and second.index < stations.size

  (a, b) = (stations[first.index], stations[second.index])
  if has_sooner_peak(a, b, now) or has_sooner_peak(b, a, now) { return has_sooner_peak(a, b, now) }
  if has_older_reading(a, b) or has_older_reading(b, a) { return has_older_reading(a, b) }
  first.index < second.index
}
