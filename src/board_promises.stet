// What the board promises those who live by the river. These speak only of what's saved and what's
// sent, so they'd catch a mistake that the rules for ripples and sightings shared with the code.
part of board

// No false alarm: each arrival is a saved reading that a lower one followed, at a gauge that isn't
// further down, and it's expected after the travel time between the two.
pub proof fn every_arrival_is_real(db: State, now: Moment, river: River) {
  require river_at(db, now) returns _ and river == river_at(db, now)

  claim every station in river.stations {
    every arrival in station.arrivals {
      db.gauges.row(arrival.from_id) is some(upper)
        and db.gauges.row(station.id) is some(lower)
        and upper.downstream.ms() <= lower.downstream.ms()
        and arrival.expected_at == arrival.peak.at + (lower.downstream - upper.downstream)
        and db.has_reading(arrival.from_id, arrival.peak)
        and has_fallen_from(db, arrival.from_id, arrival.peak)
    }
  }

  listed = db.gauges_in_order()
  posts = posts_of(db, listed, river.as_of)
  prove every i in 0..listed.size {
    every peak in posts[i].peaks {
      db.has_reading(listed[i].0, peak.top) and has_fallen_from(db, listed[i].0, peak.top)
    }
  } by {
    a_peak_is_saved(
      db,
      listed[i].0,
      fortnight(db, listed[i].0, river.as_of),
      river.as_of - 24h * 14,
      peak,
    )
  }
}

// No silence: a gauge's highest reading yet, once a lower one has followed it, is announced at each
// gauge below until a day after it's due there. If it was near danger or above, that goes on while
// the river rises over it. Only a crest on the way can take its place.
pub proof fn a_real_crest_reaches_the_board(
  db: State,
  now: Moment,
  river: River,
  upper_id: Text,
  upper: Gauge,
  crest: Observation,
  lower_id: Text,
  lower: Gauge,
) {
  require river_at(db, now) returns _ and river == river_at(db, now)
  require db.gauges.row(upper_id) == some(upper) and db.gauges.row(lower_id) == some(lower)
  require upper.downstream.ms() < lower.downstream.ms()
  require is_record_crest(db, upper_id, crest, upper.danger_mark)
  require now - 24h * 14 <= crest.at
    and now <= crest.at + (lower.downstream - upper.downstream) + 24h
  require every id: Text {
    if id != upper_id
        and db.gauges.row(id) is some(gauge)
        and upper.downstream.ms() <= gauge.downstream.ms() <= lower.downstream.ms() {
      not has_crested_since(db, id, crest.at, gauge.downstream - upper.downstream)
    }
  }

  claim any below in river.stations {
    below.id == lower_id and any arrival in below.arrivals {
      arrival.from_id == upper_id
        and arrival.peak == crest
        and arrival.expected_at == crest.at + (lower.downstream - upper.downstream)
    }
  }

  since = river.as_of - 24h * 14
  record_crest_is_a_top(
    db,
    upper_id,
    fortnight(db, upper_id, river.as_of),
    since,
    crest,
    upper.danger_mark,
  )
  a_warning_lasts(db, now, river, upper_id, upper, crest, lower_id, lower)
}

// No warning is lost lightly: any peak that isn't a ripple is announced at a gauge below, at its
// own time, until a day after that. Only the readings that `may_end` describes can end it sooner.
pub proof fn a_warning_lasts(
  db: State,
  now: Moment,
  river: River,
  upper_id: Text,
  upper: Gauge,
  crest: Observation,
  lower_id: Text,
  lower: Gauge,
) {
  require river_at(db, now) returns _ and river == river_at(db, now)
  require db.gauges.row(upper_id) == some(upper) and db.gauges.row(lower_id) == some(lower)
  require upper.downstream.ms() < lower.downstream.ms()
  require peaks.is_peak(fortnight(db, upper_id, river.as_of), crest, upper.danger_mark)
  require now <= crest.at + (lower.downstream - upper.downstream) + 24h
  require every id: Text {
    if id != upper_id
        and db.gauges.row(id) is some(gauge)
        and upper.downstream.ms() <= gauge.downstream.ms() <= lower.downstream.ms() {
      not may_end(
        db,
        river.as_of,
        id,
        gauge,
        lower_id,
        crest.at,
        gauge.downstream - upper.downstream,
      )
    }
  }

  claim any below in river.stations {
    below.id == lower_id and any arrival in below.arrivals {
      arrival.from_id == upper_id
        and arrival.peak == crest
        and arrival.expected_at == crest.at + (lower.downstream - upper.downstream)
    }
  }

  listed = db.gauges_in_order()
  posts = posts_of(db, listed, river.as_of)
  source = listed.find_last_where(it => it.0 == upper_id) else never
  target = listed.find_where(it => it.0 == lower_id) else never
  prove listed[source].1 == upper and listed[target].1 == lower
  prove source < target
  since = river.as_of - 24h * 14
  prove are_peaks_of(posts[source].peaks, fortnight(db, upper_id, river.as_of), upper.danger_mark)
  peak = posts[source].peaks.first_where(it => it.top == crest) else never
  prove peak.held_until >= crest.at
  prove every between in source + 1..=target {
    not forecast.is_ended_at(posts, source, peak, between, target)
  } by {
    (id, gauge) = listed[between]
    readings = fortnight(db, id, river.as_of)
    prove are_peaks_of(posts[between].peaks, readings, gauge.danger_mark)
    prove every seen in posts[between].peaks {
      db.has_reading(id, seen.top)
        and has_fallen_from(db, id, seen.top)
        and seen.is_topped == has_risen_over(db, id, seen.top)
        and peaks.is_peak(readings, seen.top, gauge.danger_mark)
    } by {
      a_peak_is_saved(db, id, readings, since, seen)
    }

    travel = gauge.downstream - upper.downstream
    prove not may_end(db, river.as_of, id, gauge, lower_id, crest.at, travel)
  }

  prove forecast.is_on_its_way(posts, source, peak, target, river.as_of)
  prove are_arrivals_at(river.stations[target].arrivals, listed, posts, target, river.as_of)
  station = river.stations[target]
  announced =
    station.arrivals.first_where(it => tells_of(it, peak, listed[source], lower)) else never
  prove station.id == lower_id and river.stations.has(station) and station.arrivals.has(announced)
}

// No false comfort: whenever a page shows a gauge's level as current, no estimate there is under
// it. That's so at any time `seen_at` from the peak on, however long the page has had no
// connection.
pub proof fn no_estimate_is_under_the_water(db: State, now: Moment, river: River, seen_at: Moment) {
  require river_at(db, now) returns _ and river == river_at(db, now)

  claim every station in river.stations {
    every arrival in station.arrivals {
      if arrival.peak.at <= seen_at and station.status.condition(seen_at) is not :unknown {
        station.status.latest is some(shown) and arrival.estimate.height >= shown.level
      }
    }
  }
}

// No made-up news: a gauge is only called rising or falling if its newest reading is that way from
// an earlier one of its own, by 3 cm or more.
pub proof fn every_rise_and_fall_was_read(db: State, now: Moment, river: River) {
  require river_at(db, now) returns _ and river == river_at(db, now)

  claim every station in river.stations {
    if station.trend is some(trend) and trend.direction() is not :steady {
      station.status.latest is some(newest)
        and is_newest(db, station.id, newest)
        and any earlier: Observation {
          db.has_reading(station.id, earlier)
            and earlier.at < newest.at
            and if trend.direction() is :rising {
              newest.level - earlier.level >= 0.03
            } else {
              earlier.level - newest.level >= 0.03
            }
        }
    }
  }
}

// No false calm: a gauge is never called falling or steady when its newest reading is 10 cm or more
// over one from the 3 hours before it.
pub proof fn no_fast_rise_is_called_a_fall(db: State, now: Moment, river: River) {
  require river_at(db, now) returns _ and river == river_at(db, now)

  claim every station in river.stations {
    if station.trend is some(trend) and trend.direction() is not :rising {
      station.status.latest is some(newest)
        and is_newest(db, station.id, newest)
        and every it: Observation {
          if db.has_reading(station.id, it) and newest.at - it.at <= 3h {
            newest.level - it.level < 0.10
          }
        }
    }
  }
}

spec fn has_fallen_from(db: State, id: Str, top: Observation) -> Bool {
  any it: Observation {
    db.has_reading(id, it) and it.at > top.at and it.level < top.level
  }
}

spec fn has_risen_over(db: State, id: Str, top: Observation) -> Bool {
  any it: Observation {
    db.has_reading(id, it) and it.at > top.at and it.level > top.level
  }
}

// The water rose to a height that the gauge had never shown, and then fell. It has only been higher
// since if the crest was near danger or above, and it hasn't yet fallen from any such height.
spec fn is_record_crest(db: State, id: Str, crest: Observation, danger_mark: Level) -> Bool {
  db.has_reading(id, crest)
    and (any it: Observation { db.has_reading(id, it) and it.at < crest.at })
    and (every it: Observation {
      if db.has_reading(id, it) and it.at < crest.at { it.level < crest.level }
    })
    and has_fallen_from(db, id, crest)
    and every it: Observation {
      if db.has_reading(id, it) and it.level > crest.level {
        danger_mark - crest.level <= 0.50 and not has_fallen_from(db, id, it)
      }
    }
}

// The gauge was read at least half of `travel` after `start`, and has since fallen and not topped
// that.
spec fn has_crested_since(db: State, id: Str, start: Moment, travel: Duration) -> Bool {
  any top: Observation {
    db.has_reading(id, top)
      and (top.at - start) * 2 >= travel
      and has_fallen_from(db, id, top)
      and not has_risen_over(db, id, top)
  }
}

// Whether the gauge `id` may end the warning at `warned_id`, of a peak that left at `start` and
// takes `travel` to reach `id`. It has to show more than the water lapping. One on the way also
// has to have been watching, or to have seen the peak early.
spec fn may_end(
  db: State,
  now: Moment,
  id: Str,
  gauge: Gauge,
  warned_id: Str,
  start: Moment,
  travel: Duration,
) -> Bool {
  if not has_crested_since(db, id, start, travel) { return false }
  if not shows_a_real_fall(db, id, start, travel) { return false }
  if id == warned_id { return true }
  was_read_around(db, id, start + travel) or has_peaked_early(db, now, id, gauge, start, travel)
}

// From half of `travel` after `start`, the readings show a fall of 10 cm, or any fall once all of
// it has passed.
spec fn shows_a_real_fall(db: State, id: Str, start: Moment, travel: Duration) -> Bool {
  any high: Observation {
    any low: Observation {
      db.has_reading(id, high)
        and db.has_reading(id, low)
        and (high.at - start) * 2 >= travel
        and high.at < low.at
        and (high.level - low.level >= 0.10
          or (low.at >= start + travel and low.level < high.level))
    }
  }
}

spec fn was_read_around(db: State, id: Str, due: Moment) -> Bool {
  any it: Observation { db.has_reading(id, it) and due - 6h <= it.at <= due + 6h }
}

// It had a peak between half of `travel` and all of it after `start`, and hasn't topped that.
spec fn has_peaked_early(
  db: State,
  now: Moment,
  id: Str,
  gauge: Gauge,
  start: Moment,
  travel: Duration,
) -> Bool {
  any top in fortnight(db, id, now) {
    peaks.is_peak(fortnight(db, id, now), top, gauge.danger_mark)
      and (top.at - start) * 2 >= travel
      and top.at <= start + travel
      and not has_risen_over(db, id, top)
  }
}

proof fn a_peak_is_saved(db: State, id: Str, readings: [Observation], since: Moment, peak: Turn) {
  require db.are_readings_since(readings, id, since)
  require peaks.is_true_of(peak, readings) and readings.has(peak.top) and readings.has(peak.fall)

  claim db.has_reading(id, peak.top) and has_fallen_from(db, id, peak.top)
  claim peak.is_topped == has_risen_over(db, id, peak.top)
}

proof fn record_crest_is_a_top(
  db: State,
  id: Str,
  readings: [Observation],
  since: Moment,
  crest: Observation,
  danger_mark: Level,
) {
  require db.are_readings_since(readings, id, since)
  require is_record_crest(db, id, crest, danger_mark) and since <= crest.at

  claim peaks.is_peak(readings, crest, danger_mark)

  rise = readings.filter(it => it.at < crest.at).max_by(it => it.at) else never
  fall = readings.filter(it => peaks.is_lower_after(it, crest)).min_by(it => it.at) else never
  prove peaks.is_turn(readings, rise, crest, fall)
}
