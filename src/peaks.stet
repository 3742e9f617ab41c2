// Recognizing the peaks in one gauge's readings.
import ../share/units { Metres, Observation }

// A peak keeps the two lower readings that show that it is one. If the water stood at its height
// for several readings, `top` is the first of them and `held_until` is the time of the last.
// `is_topped` says that the gauge has since been read higher. `is_ripple` says that it's only a
// wobble on the side of higher water, as waves against a painted gauge will give.
pub type Peak {
  pub readonly rise: Observation,
  pub readonly top: Observation,
  pub readonly held_until: Moment,
  pub readonly fall: Observation,
  pub readonly is_topped: Bool,
  pub readonly is_ripple: Bool,
}
  // A peak is recognized only after a lower reading follows it, judged by the time of observation.
  claim @fall.level < @top.level and @fall.at > @top.at
  claim @rise.level < @top.level and @rise.at < @top.at

// Returns the peaks, oldest first. The readings may come in any order.
pub fn find(readings: [Observation]) -> List<Peak> {
  // Each peak rests on readings that were really made.
  claim every peak in result {
    readings.has(peak.rise) and readings.has(peak.top) and readings.has(peak.fall)
  }

  find_in_order(readings.sorted_by(reading => reading.at))
}

fn find_in_order(readings: [Observation]) -> List<Peak> {
  claim every peak in result {
    readings.has(peak.rise) and readings.has(peak.top) and readings.has(peak.fall)
  }

  // No reading that's higher than both of its neighbors is missed.
  claim every i in 1..readings.size - 1 {
    if is_lower_before(readings[i - 1], readings[i])
        and is_lower_after(readings[i + 1], readings[i]) {
      any peak in result { peak.top == readings[i] }
    }
  }

  var found = List<Peak>()
  for i in 1..readings.size {
    if peak_at(readings, i) is some(peak) { found.push(peak) }
  }

  found
}

spec fn is_lower_before(other: Observation, top: Observation) -> Bool {
  other.level < top.level and other.at < top.at
}

spec fn is_lower_after(other: Observation, top: Observation) -> Bool {
  other.level < top.level and other.at > top.at
}

fn peak_at(readings: [Observation], index: Int) -> Peak? {
  require 1 <= index < readings.size

  (rise, top) = (readings[index - 1], readings[index])
  if rise.level >= top.level or rise.at >= top.at { return none }

  later = readings[index + 1..]
  still_at_top = try later.find_where(reading => reading.level != top.level)
  fall = later[still_at_top]
  if fall.level > top.level or fall.at <= top.at { return none }

  held_until = readings[index + still_at_top].at
  is_topped = later.any(reading => reading.level > top.level)
  Peak {
    rise,
    top,
    held_until,
    fall,
    is_topped,
    is_ripple: is_ripple(readings[..index], top, later),
  }
}

// A peak stands by itself if the water dips this far between it and any higher reading.
const real_dip: Metres = 0.10

// Of two tops at the same height with no real dip between them, the second is the ripple. The first
// readings can't be a top, since no rise is known before them, so being as high doesn't count.
fn is_ripple(earlier: [Observation], top: Observation, later: [Observation]) -> Bool {
  dip = top.level - real_dip
  start = earlier.find_where(it => it.level != top.level) else earlier.size
  before = earlier[start..].last_where(it => it.level >= top.level or it.level <= dip)
  after = later.first_where(it => it.level > top.level or it.level <= dip)
  (before is some(left) and left.level > dip) or (after is some(right) and right.level > dip)
}
