import ../share/units { Metres, Observation }
import ./hourly { hour, readings_of }
import ./peaks

// Returns what's expected at each of three posts, as its source and its hour. They're 8 and then 14
// hours apart, and the top one peaked at hour 10.
fn expected(middle: [(Int, Int)], at_hour: Int, top: [(Int, Int)] = one_peak) -> List<Text> {
  posts = [post(0h, top), post(8h, middle), post(22h, [])]
  [0, 1, 2].map(target => written(project(posts, target, hour(at_hour))))
}

fn written(projections: [Projection]) -> Text {
  projections.map(it => "{it.source}@{(it.expected_at - hour(0)) / 1h}").join(" ")
}

const one_peak = [(7, 100), (10, 150), (13, 140)]

fn post(downstream: Duration, levels: [(Int, Int)]) -> Post {
  with_every_peak(downstream, readings_of(levels))
}

// This takes even a ripple for a peak.
fn with_every_peak(downstream: Duration, readings: [Observation]) -> Post {
  Post {
    downstream,
    danger_mark: 10.00,
    readings,
    peaks: peaks.find_turns(readings),
    overtaken: [],
  }
}

test "a peak is expected at each gauge below, counting from when it was observed" {
  expect expected([], 13) == ["", "0@18", "0@32"]
}

test "a peak isn't expected at a gauge above" {
  expect expected([(7, 100), (10, 150), (13, 140)], 13, top: []) == ["", "", "1@24"]
}

test "a lower gauge's sighting takes over, even if it's early or late" {
  expect expected([(11, 100), (14, 150), (17, 140)], 17) == ["", "", "1@28"]
  expect expected([(18, 100), (21, 150), (24, 140)], 24) == ["", "", "1@35"]
}

test "a gauge that's still rising hasn't had the peak" {
  expect expected([(15, 100), (18, 150), (21, 160)], 21) == ["", "0@18", "0@32"]
}

test "a peak that came much too early, or a ripple, doesn't cancel the warning" {
  expect expected([(11, 100), (13, 150), (14, 140)], 14) == ["", "0@18", "1@27 0@32"]
  expect expected([(14, 100), (15, 110), (16, 109), (17, 150)], 17) == ["", "0@18", "1@29 0@32"]
}

test "a gauge keeps its warning through a small dip, and those below list both" {
  expect expected([(12, 100), (15, 150), (16, 149), (17, 141)], 17) == ["", "0@18", "1@29 0@32"]
  expect expected([(12, 100), (15, 150), (16, 149), (17, 140)], 17) == ["", "", "1@29"]
}

test "once the peak is due, only a reading under the top ends the wait, and that stays ended" {
  dipped: List<(Int, Int)> = [(12, 100), (15, 150), (16, 149)]
  expect expected(dipped + [(18, 150)], 18) == ["", "0@18", "1@29 0@32"]
  expect expected(dipped + [(18, 149), (19, 150)], 19) == ["", "", "1@29"]
}

test "a second peak doesn't hide the first" {
  twice = [(7, 100), (10, 150), (13, 140), (14, 141), (15, 130)]
  expect expected([], 15, top: twice) == ["", "0@18 0@22", "0@32 0@36"]
}

test "a peak that nobody sees is expected for a day after it was due" {
  expect expected([], 42) == ["", "0@18", "0@32"]
  expect expected([], 43) == ["", "", "0@32"]
  expect expected([], 57) == ["", "", ""]
}

test "a flat top is expected from its start, and until a day after its end" {
  flat = [(7, 100), (10, 150), (40, 150), (43, 140)]
  expect expected([], 72, top: flat) == ["", "0@18", "0@32"]
}

test "the first of two peaks doesn't cancel the second when it arrives" {
  twice = [(7, 100), (10, 150), (11, 140), (13, 190), (14, 180)]
  expect expected([(15, 100), (18, 150), (19, 140)], 19, top: twice) == ["", "0@21", "1@32 0@35"]
}

test "the first of two peaks doesn't cancel the second when it arrives as a flat top" {
  twice = [(7, 100), (10, 150), (11, 140), (13, 190), (14, 180)]
  flat = [(13, 100), (16, 150), (19, 150), (20, 140)]
  expect expected(flat, 20, top: twice) == ["", "0@21", "1@30 0@35"]
}

test "a flat top that began before the peak was seen above doesn't cancel the warning" {
  flat = [(-3, 100), (0, 150), (15, 150), (16, 140)]
  posts = [post(0h, one_peak), post(8h, flat), post(22h, [(5, 100), (8, 150), (9, 140)])]
  expect project(posts, 2, hour(16)).map(it => (it.source, it.expected_at)) == [(0, hour(32))]
}

test "a gauge that was silent for the first of two peaks doesn't cancel it for those below" {
  twice = [(7, 100), (10, 190), (15, 100), (20, 120), (23, 100)]
  only_second = [(each(9, 12), 100), (25, 110), (28, 120), (29, 110)]
  expect expected(only_second, 29, top: twice) == ["", "", "0@32 1@42"]
}

test "a peak that comes halfway between the times of two is the first, and not both" {
  twice = [(7, 100), (10, 150), (12, 100), (14, 190), (16, 180)]
  expect expected([(17, 100), (20, 150), (21, 130)], 21, top: twice) == ["", "0@22", "1@34 0@36"]
}

test "a peak that comes over a day late doesn't put off the warning further down" {
  (last_read, seen, due) =
    each((15, 42, "1@106"), (15, 43, "0@82 1@107"), (9, 42, "0@82 1@106"), (9, 43, "0@82 1@107"))
  middle = post(8h, [(last_read, 100), (seen, 150), (44, 140)])
  expect written(project([post(0h, one_peak), middle, post(72h, [])], 2, hour(44))) == due
}

test "a peak that a gauge saw early takes over, though it wasn't read around the time it was due" {
  middle = post(20h, [(18, 100), (21, 150), (23, 130)])
  expect written(project([post(0h, one_peak), middle, post(40h, [])], 2, hour(37))) == "1@41"
}

test "an early step on the way up doesn't let a gauge that then fell silent put off the warning" {
  // The peak is due in the middle at hour 30.
  stepped: List<(Int, Int)> = [(18, 100), (21, 150), (23, 130), (45, 190)]
  fallen = each(false, true)
  middle = post(20h, if fallen { stepped + [(46, 170)] } else { stepped })
  expect written(project([post(0h, one_peak), middle, post(40h, [])], 2, hour(46)))
    == if fallen { "1@41 0@50 1@65" } else { "1@41 0@50" }
}

test "a gauge further on that was watching takes over, though one above it wasn't" {
  silent = post(8h, [(9, 100), (33, 150), (34, 130)])
  watching = post(22h, [(30, 100), (33, 150), (34, 130)])
  posts = [post(0h, one_peak), silent, watching, post(30h, [])]
  expect written(project(posts, 3, hour(34))) == "2@41 1@55"
}

type Gap = Int where 3 <= it <= 40
type Height = Int where 110 <= it <= 113

// A crest that keeps to the usual travel times, and comes `gap` hours after the one before.
data Crest { gap: Gap, height: Height, is_seen_in_middle: Bool }

test "whichever crests a gauge misses, those below are told the time of each" (
  crests: List<Crest>,
  wait: Gap,
) {
  var top = List<(Int, Int)>(), middle = List<(Int, Int)>(), due = List<Moment>(), at = 0
  for crest in crests {
    at += crest.gap
    top.extend([(at - 1, 100), (at, crest.height), (at + 1, 100)])
    if crest.is_seen_in_middle {
      middle.extend([(at + 7, 100), (at + 8, crest.height), (at + 9, 100)])
    }

    due.push(hour(at + 22))
  }

  now = at + wait
  posts = [post(0h, top), post(8h, middle.filter(it => it.0 <= now)), post(22h, [])]
  told = project(posts, 2, hour(now)).map(it => it.expected_at)
  expect told.all(time => due.has(time))
  expect due.all(time => told.has(time) or time < hour(now - 24))
}

type Offset = Int where 0 <= it <= 24
type Depth = Int where 100 <= it <= 125

// One reading for each hour that was drawn, counting from `start`.
fn hourly(drawn: [(Offset, Depth)], start: Int) -> List<(Int, Int)> {
  Map.of(drawn, ((offset, cm)) => (start + offset, Int(cm))).map((at, cm) => (at, cm))
}

test "whatever a gauge reads after being silent for a peak, those below keep that peak's time" (
  before: List<(Offset, Depth)>,
  after: List<(Offset, Depth)>,
) {
  // The peak is due in the middle at hour 18, and nothing is read there from 12 to 24.
  middle = post(8h, hourly(before, -13) + hourly(after, 25))
  told = project([post(0h, one_peak), middle, post(72h, [])], 2, hour(49))
  expect told.any(it => it.source == 0 and it.expected_at == hour(82))
  expect told.size == 1 + middle.peaks.size
}

test "however a gauge ripples before its peak is due, it waits unless it has fallen 10 cm" (
  drawn: List<(Offset, Depth)>,
) {
  // The peak is due at hour 40, and these readings are from 15 to 39.
  var levels = hourly(drawn, 15).sorted(), highest = 0
  for edit reading in levels {
    highest = max(highest, reading.1)
    reading.1 = max(reading.1, highest - 9)
  }

  expect written(project([post(0h, one_peak), post(30h, levels)], 1, hour(each(39, 64)))) == "0@40"
}

// A gauge that has peaked every other minute for a week, which its volunteer is free to report.
fn restless(downstream: Duration) -> Post {
  readings = List.filled_by(10_080, minute => Observation {
    at: hour(0) + 1m * minute,
    level: Metres.units(100 + 30 * (minute % 2)),
  })

  with_every_peak(downstream, readings)
}

// This fails by running out of steps. The board is worked out again for each visitor.
test "two gauges with thousands of peaks don't hold up the forecast" {
  found = project([restless(0h), restless(48h), post(50h, [])], 2, hour(168))
  expect found.count(it => it.source == 0) == 1440
}
