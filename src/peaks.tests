import ./hourly { hour, readings_of }

// A danger mark that none of these tests' levels is near.
const far_above: Level = 10.00

fn turn_times(levels: [(Int, Int)]) -> List<Moment> {
  find_turns(readings_of(levels)).map(it => it.top.at)
}

test "a peak needs a rise, and then a lower reading" {
  expect turn_times([]).is_empty()
  expect turn_times([(0, 100), (3, 150)]).is_empty()
  expect turn_times([(0, 100), (3, 150), (6, 150)]).is_empty()
  expect turn_times([(0, 150), (3, 120), (6, 100)]).is_empty()
  expect turn_times([(0, 100), (3, 150), (6, 149)]) == [hour(3)]
}

test "readings count in the order that they were observed" {
  expect turn_times([(3, 120), (6, 150), (0, 100)]).is_empty()
  expect turn_times([(6, 120), (3, 150), (0, 100)]) == [hour(3)]
  expect turn_times([(0, 100), (3, 150), (3, 120)]).is_empty()
}

test "a flat top is one peak, and a pause in a rise is none" {
  [peak] =
    find_turns(readings_of([(0, 90), (1, 100), (2, 100), (3, 150), (6, 150), (9, 140)])) else never
  expect (peak.top.at, peak.held_until, peak.fall.at) == (hour(3), hour(6), hour(9))
}

test "a peak is topped only by a higher reading that comes after it" {
  found =
    find_turns(readings_of([(0, 100), (1, 150), (2, 140), (3, 180), (4, 120), (5, 130), (6, 125)]))
  expect found.map(turn => turn.is_topped) == [true, false, false]
}

test "a turn is a ripple if higher water adjoins it with no dip of 10 cm between" {
  rising: List<(Int, Int)> = [(0, 100), (1, 120), (2, 111), (3, 150), (4, 148), (5, 150)]
  found = find_turns(readings_of(rising + [(6, 140), (7, 149), (8, 130), (9, 140), (10, 120)]))
  expect found.map(turn => turn.is_ripple(far_above)) == [true, false, true, true, false]
}

test "however small it is, a turn with no higher water beside it is no ripple" {
  expect find_turns(readings_of([(0, 100), (1, 101), (2, 100)]))
      .map(turn => turn.is_ripple(far_above))
    == [false]
}

test "a crest isn't lost because the gauge's first readings were as high" {
  start: List<(Int, Int)> = each([(1, 150)], [(0, 150), (1, 150)])
  found = find_turns(readings_of(start + [(2, 145), (3, 150), (4, 100)]))
  expect found.map(peak => (peak.top.at, peak.is_ripple(far_above))) == [(hour(3), false)]
}

fn peak_times(levels: [(Int, Int)], danger_mark: Level = far_above) -> List<Moment> {
  find_turns(readings_of(levels)).filter(it => not it.is_ripple(danger_mark)).map(it => it.top.at)
}

test "near danger, later water only makes a ripple once a lower reading has followed it" {
  overtaken: List<(Int, Int)> = [(0, 100), (1, 150), (2, 145), (3, 151)]
  danger_mark: Level = each(2.00, 1.50, 1.00)
  expect peak_times(overtaken, danger_mark: 2.01).is_empty()
  expect peak_times(overtaken, danger_mark: danger_mark) == [hour(1)]
  expect peak_times(overtaken + [(4, 151), (5, 190)], danger_mark: danger_mark) == [hour(1)]
  expect peak_times(overtaken + [(4, 160), (5, 159)], danger_mark: danger_mark) == [hour(4)]
  expect peak_times(overtaken + [(4, 150), (5, 190)], danger_mark: danger_mark) == [hour(3)]
  expect peak_times(overtaken + [(each(4, 99), 100)], danger_mark: danger_mark) == [hour(3)]
}

test "near danger, earlier water still makes a ripple at once" {
  expect peak_times([(0, 151), (1, 145), (2, 150), (3, 145)], danger_mark: 1.50).is_empty()
}

test "a gap of over 48 hours counts as a dip, on either side of a top" {
  gap = each(48, 49)
  expected: List<Moment> = if gap == 49 { [hour(1)] } else { [] }
  expect peak_times([(-gap, 152), (0, 145), (1, 150), (2, 100)]) == expected
  expect peak_times([(-9 - gap, 152), (-9, 148), (0, 145), (1, 150), (2, 100)]) == expected
  expect peak_times([(-gap, 152), (1 - gap, 145), (1, 150), (2, 100)]) == expected
  expect peak_times([(0, 100), (1, 150), (2, 145), (2 + gap, 152)]) == expected
  expect peak_times([(0, 100), (1, 150), (1 + gap, 145), (2 + gap, 152)]) == expected
}

test "a gap doesn't stand in for the lower readings that a peak needs" {
  expect turn_times([(0, 152), (99, 150), (100, 100)]).is_empty()
  expect turn_times([(0, 100), (1, 150), (99, 152)]).is_empty()
}

test "the first reading after a gap only makes a ripple of one as high if it's a top itself" {
  after: List<(Int, Int)> = [(99, 150), (100, 145), (101, 150), (102, 100)]
  expect peak_times([(0, 100), (1, 152)] + after) == [hour(1), hour(101)]
  expect peak_times([(0, 100), (1, 150)] + after) == [hour(1), hour(101)]
  expect peak_times([(0, 100), (1, 149)] + after) == [hour(99)]
}

type SmallLevel = Int where 0 <= it <= 3

test "the turns are the rises and falls that are left once repeats are dropped" (
  levels: List<SmallLevel>,
) {
  var numbered = List<(Int, Int)>(), changes = List<(Int, Int)>()
  for number, level in levels {
    numbered.push((number, level))
    if number == 0 or levels[number - 1] != level { changes.push((number, level)) }
  }

  var expected = List<Moment>()
  for i in 1..changes.size - 1 {
    if changes[i - 1].1 < changes[i].1 and changes[i].1 > changes[i + 1].1 {
      expected.push(hour(changes[i].0))
    }
  }

  expect turn_times(numbered.reversed()) == expected
}

type Pause = Int where 1 <= it <= 48
type Depth = Int where 0 <= it <= 12

// Each reading is given as the hours until the next one, and its level.
fn timed(steps: [(Pause, Depth)], start: Int) -> List<(Int, Int)> {
  var levels = List<(Int, Int)>(), at = start
  for (pause, cm) in steps {
    levels.push((at, cm))
    at += pause
  }

  levels
}

test "whatever was read beyond a long silence, it hides no peak" (
  before: List<(Pause, Depth)>,
  steps: List<(Pause, Depth)>,
  after: List<(Pause, Depth)>,
) {
  spell = timed(steps, 0)
  (last, _) = spell.last() else return
  beyond = timed(before, 49).map(((at, cm)) => (-at, cm)) + timed(after, last + 49)
  found = find_turns(readings_of(spell + beyond))
    .filter(it => not it.is_ripple(far_above))
    .map(it => it.top)
  for peak in find_turns(readings_of(spell)).filter(it => not it.is_ripple(far_above)) {
    // The spell's first reading may turn out to be a top, of which this one is then a ripple.
    expect found.has(peak.top) or found.has(Observation { ..peak.top, at: hour(0) })
  }
}
