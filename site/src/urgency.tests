import ../../share/condition { Status }
import ../../share/estimate { Estimate }
import ../../share/trend { Trend }
import ../../share/units { Level, Observation }
import ../../src/board { Arrival }

fn hour(number: Int) -> Moment { Moment.from_seconds(1_800_000_000) + 1h * number }

// It's now hour 0. The danger mark is 20 m, and a reading lasts six hours.
fn gauge(name: Str, read_at: Int?, peak_at: Int? = none, level: Level = 18.00) -> Station {
  latest = read_at.map(number => Observation { at: hour(number), level })
  var arrivals = List<Arrival>()
  if peak_at is some(number) {
    peak = Observation { at: hour(-30), level }
    arrivals.push(Arrival {
      expected_at: hour(number),
      estimate: Estimate { height: 18.00, basis: :danger_marks },
      from_id: "",
      from_name: "",
      peak,
      danger_mark: 20.00,
      is_topped: false,
    })
  }

  status = Status { danger_mark: 20.00, fresh_hours: 6, latest }
  Station {
    id: name,
    name,
    district: "",
    hours_from_above: 1,
    status,
    trend: none,
    recent: [],
    peaks: [],
    arrivals,
  }
}

fn order(stations: [Station]) -> Text {
  rank(stations, hour(0)).map(need => stations[need.index].name).join(", ")
}

test "a near peak with an old reading leads, however long others have been silent" {
  stations = [
    gauge("quiet", -1),
    gauge("watched", -1, peak_at: 1),
    gauge("never read", none),
    gauge("far peak", -7, peak_at: 13),
    gauge("high", -8, level: 20.00),
    gauge("near peak", -6, peak_at: 12),
    gauge("fresh with far peak", -5, peak_at: 13),
  ]

  expect order(stations) == "near peak, high, far peak, never read, watched"
  expect order(stations.reversed()) == order(stations)
}

test "within a group of calls, the sooner peak goes first, and then the older reading" {
  stations = [
    gauge("in five", -30, peak_at: 5),
    gauge("in two", -7, peak_at: 2),
    gauge("long due", -8, peak_at: -20),
    gauge("just due", -9, peak_at: -1),
  ]

  expect order(stations) == "just due, long due, in two, in five"
  expect order([gauge("a day", -24), gauge("never", none), gauge("a week", -168)])
    == "never, a week, a day"
  expect order([]) == ""
}

// The station with another peak after those that it has, which is only just serious.
fn and_serious(take station: Station, peak_at: Int) -> Station {
  usual = gauge("", none, peak_at: peak_at).arrivals[0]
  station.arrivals.push(Arrival {
    ..usual,
    estimate: Estimate { height: 19.50, basis: :danger_marks },
  })

  station
}

test "within a group of calls, the sooner serious peak goes first, and ties go as the rest do" {
  stations = [
    gauge("small", -30, peak_at: -2),
    and_serious(gauge("in twenty", -30, peak_at: 1), 20),
    and_serious(gauge("in five", -7), 5),
    and_serious(gauge("small and then in five", -6, peak_at: 2), 5),
    and_serious(gauge("long due", -8), -20),
    and_serious(gauge("just due", -9), -1),
  ]

  expect order(stations) == "just due, long due, small and then in five, in five, in twenty, small"
  expect order(stations.reversed()) == order(stations)
}

test "a serious peak doesn't put a gauge on the list, or change its group" {
  stations = [
    and_serious(gauge("fresh with far peak", -1), 13),
    and_serious(gauge("watched", -1), 1),
    and_serious(gauge("far peak", -7), 13),
    gauge("small", -7, peak_at: 12),
  ]

  expect order(stations) == "small, far peak, watched"
}

test "no trend moves a gauge on the call list, even among equals" (trends: List<Trend?>) {
  var stations: List<Station> = [
    gauge("quiet", -1),
    gauge("watched", -1, peak_at: 1),
    gauge("also watched", -1, peak_at: 1),
    gauge("silent", -7),
    gauge("also silent", -7),
  ]

  for i in 0..min(stations.size, trends.size) { stations[i].trend = trends[i] }
  expect order(stations) == "silent, also silent, watched, also watched"
}
