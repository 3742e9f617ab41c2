const noon = Moment.from_seconds(1_800_000_000)

// A peak at Noonkhawa, whose danger mark is 26.05 m, on its way to Chilmari, whose mark is 23.25 m.
fn at_chilmari(level: Level, floods: [(Level, Level)], latest: Observation? = none) -> Estimate {
  waiting = Status { danger_mark: 23.25, fresh_hours: 6, latest }
  pairs = floods.map(it => Pair { source: it.0, waiting: it.1 })
  for_peak(Observation { at: noon, level }, 26.05, waiting, pairs)
}

const two_floods: List<(Level, Level)> = [(26.20, 23.50), (27.10, 24.70)]

test "with no past flood, a peak keeps its distance from the danger mark" {
  expect at_chilmari(26.60, []) == Estimate { height: 23.80, basis: :danger_marks }
  expect at_chilmari(-10.00, []).height == -12.80
}

test "an estimate between two floods is on their line, rounded up, and beyond them keeps its gap" {
  expect at_chilmari(26.60, two_floods) == Estimate { height: 24.04, basis: :past_floods }
  levels: [Level] = [25.70, 26.20, 26.50, 27.10, 27.40]
  expect levels.map(level => at_chilmari(level, two_floods).height)
    == [23.00, 23.50, 23.90, 24.70, 25.00]
  expect at_chilmari(0.01, [(0.00, -2.00), (0.03, -1.90)]).height == -1.96
}

test "a flood counts as the highest of those that were no higher at the source" {
  var floods = two_floods
  floods.push((26.80, 23.30))
  expect at_chilmari(26.60, floods).height == 23.50
  expect at_chilmari(26.95, floods).height == 24.10
  floods.push((26.80, 24.00))
  expect at_chilmari(26.60, floods).height == 23.84
}

test "no estimate is under the newest reading, unless that's from over 48 hours before the top" {
  (from_top, counts) = each((3h, true), (-48h, true), (-48h - 1m, false), (200h, true))
  latest = Observation { at: noon + from_top, level: 23.95 }
  expect at_chilmari(26.60, [], latest: latest).height == if counts { 23.95 } else { 23.80 }
  expect at_chilmari(26.60, two_floods, latest: latest).height == 24.04
}

// The rule in NOTES.md, in centimetres, with no thought for speed.
fn slow_estimate(peak: Int, floods: [(Int, Int)]) -> Int {
  if floods.is_empty() { return peak - 2605 + 2325 }
  line = floods
    .map(
      it => (it.0, floods.filter(other => other.0 <= it.0).map(other => other.1).max() else never)
    )
    .sorted()
  (lowest, highest) = (line[0], line[line.size - 1])
  if peak <= lowest.0 { return lowest.1 - (lowest.0 - peak) }
  if peak >= highest.0 { return highest.1 + (peak - highest.0) }

  next = line.find_where(it => it.0 >= peak) else never
  (a, b) = (line[next - 1], line[next])
  var height = a.1
  while height * (b.0 - a.0) < a.1 * (b.0 - peak) + b.1 * (peak - a.0) { height += 1 }
  height
}

// So few that floods often tie.
type Centimetres = Int where -12 <= it <= 12

test "an estimate matches a slow model" (floods: List<(Centimetres, Centimetres)>) {
  plain = floods.map(it => (Int(it.0) * 3, Int(it.1) * 7))
  levels = plain.map(it => (Level(Metres.units(it.0)), Level(Metres.units(it.1))))
  for peak in -40..=40 {
    expect at_chilmari(Metres.units(peak), levels).height.units == slow_estimate(peak, plain)
  }
}
