// The top of the board: where the crest goes next, and the whole river at a glance.
import ../../share/condition { Condition, margin_text }
import ../../share/units { travel_time }
import ../../src/board { Arrival, Station }
import ./peak_views { EstimateLine }
import ./wording { due_text, when_text }

// An arrival, and the position of its station.
data Featured { index: Size, arrival: Arrival }

// A peak keeps the headline for a while after it's due, since travel times are only rough.
const lingers = 3h

fn Featured.is_current(self, now: Moment) -> Bool { @arrival.expected_at + lingers > now }

// Picks the next serious arrival, or else the next of any height. If all are well past, it picks
// the one that was due last.
fn featured(stations: [Station], now: Moment) -> Featured? {
  claim if result is some(it) {
    it.index < stations.size and stations[it.index].arrivals.has(it.arrival)
  }

  // A serious peak only ever loses the headline to another, which is no later.
  claim every station in stations {
    every other in station.arrivals {
      if is_pressing(other, station, now) {
        result is some(it)
          and it.index < stations.size
          and is_pressing(it.arrival, stations[it.index], now)
          and it.arrival.expected_at <= other.expected_at
      }
    }
  }

  var all = List<Featured>()
  for index, station in stations {
    invariant every i in 0..index {
      every arrival in stations[i].arrivals { all.has(Featured { index: i, arrival }) }
    }

    all.append(station.arrivals.map(arrival => Featured { index, arrival }))
  }

  all.sort_by(it => it.arrival.expected_at)
  serious = all.first_where(it => {
    it.is_current(now) and it.arrival.estimate.is_serious(stations[it.index].status.danger_mark)
  })

  if serious is not none { return serious }
  all.first_where(it => it.is_current(now)) else return all.last()
}

// It's serious, and is still to come or under 3 hours past due.
spec fn is_pressing(arrival: Arrival, station: Station, now: Moment) -> Bool {
  station.status.danger_mark - arrival.estimate.height <= 0.50 and now < arrival.expected_at + 3h
}

pub view Headline(stations: [Station], now: Moment) {
  live next = featured(stations, now)

  <div class="headline dark">
    <div class="words">
      if @next is some(Featured { index, arrival }) {
        <CrestNews station={stations[index]} arrival={arrival} now={now}/>
      } else if is_going_down(stations, now) {
        <h1>"The river is falling at every gauge"</h1>
      } else {
        <h1>{quiet_headline(stations, now)}</h1>
        <p>
          "A peak is only recognized once a lower reading follows it, so the river may still be rising."
        </p>
      }
      <Tally stations={stations} now={now}/>
    </div>
    <Strip stations={stations} next={@next} now={now}/>
  </div>
}

// People may go home on this, so one gauge that's above danger or unknown holds it back.
fn is_going_down(stations: [Station], now: Moment) -> Bool {
  claim result == every station in stations {
    station.status.latest is some(last)
      and now - last.at < 1h * station.status.fresh_hours
      and last.level < station.status.danger_mark
      and station.trend is some(trend)
      and trend.change.units <= -3
  }

  stations.all(station => {
    station.status.condition(now) is :below | :near
      and station.trend is some(trend)
      and trend.direction() is :falling
  })
}

// With no peak to follow, high water is still the news.
fn quiet_headline(stations: [Station], now: Moment) -> Text {
  match stations.filter(station => station.status.condition(now) is :above) {
    [] => "No peak is being followed"
    [only] => "The river is over the danger mark at {only.name}"
    high => "The river is over the danger mark at {high.size} gauges"
  }
}

view CrestNews(station: Station, arrival: Arrival, now: Moment) {
  <h1>
    if arrival.expected_at > now {
      "The crest is coming to {station.name}"
    } else {
      "The crest was due at {station.name}"
    }
  </h1>
  <p class="when">
    "Estimated for {when_text(arrival.expected_at, now)}, {due_text(arrival.expected_at, now)}"
  </p>
  <div class="height">
    <EstimateLine estimate={arrival.estimate} status={station.status} now={now}/>
  </div>
  <p class="source">
    "It passed {arrival.from_name} {when_text(arrival.peak.at, now)}, {margin_text(arrival.peak.level, arrival.danger_mark)}."
    if arrival.is_topped {
      " The river there has since risen higher, so a higher peak may follow."
    }
  </p>
}

view Tally(stations: [Station], now: Moment) {
  worst_first: [Condition] = [:above, :near, :unknown, :below]

  <ul class="tally">
    for condition in worst_first key condition {
      count = stations.count(station => station.status.condition(now) == condition)
      if count > 0 {
        <li class="is-{condition.name}">
          <strong>"{count}"</strong> " {condition.label.lower_ascii()}"
        </li>
      }
    }
  </ul>
}

// The gauges are evenly spaced, and the swell on the water is where the crest should be by now.
view Strip(stations: [Station], next: Featured?, now: Moment) {
  <div class="strip" class.crowded={stations.size > 10} aria-hidden="true">
    if next is some(crest) {
      <svg class="swell" viewBox="0 0 200 40" style.left="{crest_percent(stations, crest, now)}%">
        <path d="M0 40C55 40 72 2 100 2S135 40 200 40Z"/>
      </svg>
    }
    for station in stations {
      <span class="stop is-{station.status.condition(now).name}"><span>{station.name}</span></span>
    }
  </div>
}

fn crest_percent(stations: [Station], crest: Featured, now: Moment) -> Int {
  // A crest may have other gauges to pass before the first one where it's serious.
  var next = crest.index, time_left = crest.arrival.expected_at - now
  while next > 1 and time_left > travel_time(stations[next].hours_from_above) {
    time_left -= travel_time(stations[next].hours_from_above)
    next -= 1
  }

  stretch = travel_time(stations[next].hours_from_above)
  to_go = time_left.float_seconds() / stretch.float_seconds()
  position = F64(next) + 0.5 - to_go.clamp(0.0, 1.0)
  (100.0 * position / F64(stations.size)).round().to_int_clamped(0, 100)
}
