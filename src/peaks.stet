// Recognizing the peaks in one gauge's readings.
import ../share/condition { condition_of }
import ../share/units { Level, Metres, Observation }

// The higher water that's beside a top, with no real dip between them. Rising water came after the
// top, and no lower reading has followed it yet. Any other has fallen, before the top or since.
pub type Beside = nothing | rising_water | fallen_water

// A rise and then a fall, which is a peak unless it's a ripple. It keeps the two lower readings
// that show it. If the water stood at its height for several readings, `top` is the first of them
// and `held_until` is the time of the last. `is_topped` says that the gauge has since been read
// higher.
pub type Turn {
  pub readonly rise: Observation,
  pub readonly top: Observation,
  pub readonly held_until: Moment,
  pub readonly fall: Observation,
  pub readonly is_topped: Bool,
  pub readonly beside: Beside,
}
  // A peak is recognized only after a lower reading follows it, judged by the time of observation.
  claim @fall.level < @top.level and @fall.at > @top.at
  claim @rise.level < @top.level and @rise.at < @top.at

pub fn Turn.is_near_danger_or_above(self, danger_mark: Level) -> Bool {
  claim result == (danger_mark - @top.level <= 0.50)

  condition_of(@top.level, danger_mark) is not :below
}

// A ripple is a turn on the side of higher water, such as water lapping at a painted gauge will
// give. Rising water has no peak to warn of yet, so a top that matters stands for it until it has.
pub fn Turn.is_ripple(self, danger_mark: Level) -> Bool {
  match @beside {
    :nothing => false
    :rising_water => not @is_near_danger_or_above(danger_mark)
    :fallen_water => true
  }
}

// Returns every peak and every ripple, oldest first. The readings may come in any order.
pub fn find_turns(readings: [Observation]) -> List<Turn> {
  // Each turn rests on readings that were really made.
  claim every turn in result {
    readings.has(turn.rise) and readings.has(turn.top) and readings.has(turn.fall)
  }

  claim if have_own_times(readings) {
    every turn in result { is_true_of(turn, readings) }
  }

  // No turn is missed, whether its top is one reading or flat.
  claim if have_own_times(readings) {
    every top in readings {
      if is_top(readings, top) {
        any turn in result { turn.top == top }
      }
    }
  }

  // Each is given once, and the oldest is first.
  claim if have_own_times(readings) {
    every j in 0..result.size {
      every i in 0..j { result[i].top.at < result[j].top.at }
    }
  }

  // The highest water between two long silences never comes and goes without a peak, whatever was
  // read beyond them and whatever counts as a ripple. All of the readings make one such spell too.
  claim every crest in readings {
    every spell: Spell {
      if have_own_times(readings) and is_highest_of_spell(readings, spell, crest) {
        any turn in result {
          stands_for(turn.top, crest, spell) and turn.beside is :nothing
        }
      }
    }
  } by {
    spell_has_a_top(readings, spell, crest)
  }

  in_order = readings.sorted_by(reading => reading.at)
  prove if have_own_times(readings) { is_in_order(in_order) }
  prove every it in in_order { readings.has(it) }
  prove every top in readings {
    if is_top(readings, top) { is_top(in_order, top) }
  }

  prove every top in in_order {
    is_beside_higher(in_order, top) == is_beside_higher(readings, top)
      and is_beside_fallen_water(in_order, top) == is_beside_fallen_water(readings, top)
  } by {
    is_beside_in_any_order(in_order, readings, top)
    is_beside_in_any_order(readings, in_order, top)
  }

  turns_in_order(in_order)
}

fn turns_in_order(readings: [Observation]) -> List<Turn> {
  claim every turn in result {
    readings.has(turn.rise) and readings.has(turn.top) and readings.has(turn.fall)
  }

  claim if is_in_order(readings) {
    every turn in result { is_true_of(turn, readings) }
  }

  claim if is_in_order(readings) {
    every top in readings {
      if is_top(readings, top) {
        any turn in result { turn.top == top }
      }
    }
  }

  claim if is_in_order(readings) {
    every j in 0..result.size {
      every i in 0..j { result[i].top.at < result[j].top.at }
    }
  }

  // The claims above say nothing if two readings share a time. Even then, no reading that's higher
  // than both of its neighbors is missed.
  claim every i in 1..readings.size - 1 {
    if is_lower_before(readings[i - 1], readings[i])
        and is_lower_after(readings[i + 1], readings[i]) {
      any turn in result { turn.top == readings[i] }
    }
  }

  var found = List<Turn>()
  for i in 1..readings.size {
    invariant if is_in_order(readings) {
      every turn in found { turn.top.at <= readings[i - 1].at }
    }

    invariant every k in 1..min(i, readings.size - 1) {
      if is_lower_before(readings[k - 1], readings[k])
          and is_lower_after(readings[k + 1], readings[k]) {
        any turn in found { turn.top == readings[k] }
      }
    }

    if turn_at(readings, i) is some(turn) { found.push(turn) }
  }

  found
}

fn turn_at(readings: [Observation], index: Int) -> Turn? {
  require 1 <= index < readings.size

  claim if is_in_order(readings) and result is some(turn) { is_true_of(turn, readings) }
  claim if is_in_order(readings) and is_top(readings, readings[index]) { result is not none }

  (rise, top) = (readings[index - 1], readings[index])
  if rise.level >= top.level or rise.at >= top.at { return none }

  later = readings[index + 1..]
  still_at_top = try later.find_where(reading => reading.level != top.level)
  fall = later[still_at_top]
  if fall.level > top.level or fall.at <= top.at { return none }

  held_until = readings[index + still_at_top].at
  is_topped = later.any(reading => reading.level > top.level)
  Turn { rise, top, held_until, fall, is_topped, beside: beside(readings, index) }
}

// A peak stands by itself if the water dips this far between it and any higher reading.
const real_dip: Metres = 0.10

// A longer gap between two readings counts as such a dip, since nobody knows what the river did.
const longest_gap = 48h

// What's beside the top at `index`. Higher water from before it has already fallen, to make way for
// the top. Higher water after it may still be rising.
fn beside(readings: [Observation], index: Size) -> Beside {
  require index < readings.size

  claim if is_in_order(readings) { is_what_is_beside(result, readings, readings[index]) }

  if has_higher_water_before(readings, index) { return :fallen_water }
  higher = first_higher_after(readings, index) else return :nothing
  if has_fallen_back(readings, higher) { :fallen_water } else { :rising_water }
}

// Looks back from the top as far as a real dip or a gap. Of two tops at the same height, the second
// is the ripple. So being as high counts too, for a reading that the water rose to.
fn has_higher_water_before(readings: [Observation], index: Size) -> Bool {
  top = readings[index]
  for i in reverse 0..index {
    earlier = readings[i]
    if earlier.level <= top.level - real_dip or is_gap(earlier, readings[i + 1]) { break }
    if earlier.level > top.level { return true }
    if earlier.level == top.level and i > 0 and readings[i - 1].level < top.level { return true }
  }

  false
}

// Looks on from the top as far as a real dip or a gap, and returns a position.
fn first_higher_after(readings: [Observation], index: Size) -> Size? {
  top = readings[index]
  for i in index + 1..readings.size {
    later = readings[i]
    if later.level <= top.level - real_dip or is_gap(readings[i - 1], later) { break }
    if later.level > top.level { return i }
  }

  none
}

// Follows the water up from `start` until it stops rising or there's a gap, and says whether any
// reading since is lower than that.
fn has_fallen_back(readings: [Observation], start: Size) -> Bool {
  var highest = start
  for i in start + 1..readings.size {
    if readings[i].level < readings[i - 1].level or is_gap(readings[i - 1], readings[i]) { break }
    highest = i
  }

  reached = readings[highest].level
  readings[highest..].any(it => it.level < reached)
}

fn is_gap(reading: Observation, next: Observation) -> Bool { next.at - reading.at > longest_gap }

// The rest is never run. It says what the claims above mean, and is kept apart from the code so
// that one slip can't change both.

// No two readings have the same time, as is true of a gauge's saved readings.
pub spec fn have_own_times(readings: [Observation]) -> Bool {
  every i in 0..readings.size {
    every j in 0..readings.size { i == j or readings[i].at != readings[j].at }
  }
}

// The water rose from `rise` to `top`, stood at that height for any readings that followed, and
// then dropped to `fall`. This goes by the readings' times, and not by their order in the list.
pub spec fn is_turn(
  readings: [Observation],
  rise: Observation,
  top: Observation,
  fall: Observation,
) -> Bool {
  rise.at < top.at < fall.at
    and rise.level < top.level
    and fall.level < top.level
    and every it in readings {
      if rise.at < it.at < fall.at { it.at >= top.at and it.level == top.level }
    }
}

pub spec fn is_top(readings: [Observation], top: Observation) -> Bool {
  any rise in readings {
    any fall in readings { is_turn(readings, rise, top, fall) }
  }
}

// No reading between `other` and `top` is 10 cm or more under the top.
pub spec fn has_no_dip(readings: [Observation], other: Observation, top: Observation) -> Bool {
  every it in readings {
    if other.at < it.at < top.at or top.at < it.at < other.at { top.level - it.level < 0.10 }
  }
}

// From `other` to `top`, whichever came first, each reading is followed by another within 48 hours.
pub spec fn has_no_gap(readings: [Observation], other: Observation, top: Observation) -> Bool {
  every it in readings {
    if other.at <= it.at < top.at or top.at <= it.at < other.at { is_soon_followed(readings, it) }
  }
}

pub spec fn is_soon_followed(readings: [Observation], reading: Observation) -> Bool {
  any next in readings { next.at > reading.at and next.at - reading.at <= 48h }
}

// With no dip or gap between them, `other` is higher than `top`, or the river had already risen to
// the same height there.
pub spec fn outdoes(readings: [Observation], other: Observation, top: Observation) -> Bool {
  has_no_dip(readings, other, top)
    and has_no_gap(readings, other, top)
    and (other.level > top.level
      or (other.level == top.level and other.at < top.at and was_risen_to(readings, other)))
}

pub spec fn is_beside_higher(readings: [Observation], top: Observation) -> Bool {
  any other in readings { outdoes(readings, other, top) }
}

// Some such water came before `top`, or has been followed by a lower reading.
pub spec fn is_beside_fallen_water(readings: [Observation], top: Observation) -> Bool {
  any other in readings {
    outdoes(readings, other, top)
      and (other.at < top.at or any it in readings { is_lower_after(it, other) })
  }
}

pub spec fn is_what_is_beside(found: Beside, readings: [Observation], top: Observation) -> Bool {
  (found is not :nothing) == is_beside_higher(readings, top)
    and (found is :fallen_water) == is_beside_fallen_water(readings, top)
}

// Any higher water makes a ripple of a top that's over 50 cm under the danger mark. It takes fallen
// water to make one of any other.
pub spec fn is_ripple(readings: [Observation], top: Observation, danger_mark: Level) -> Bool {
  is_beside_fallen_water(readings, top)
    or (danger_mark - top.level > 0.50 and is_beside_higher(readings, top))
}

pub spec fn is_peak(readings: [Observation], top: Observation, danger_mark: Level) -> Bool {
  readings.has(top) and is_top(readings, top) and not is_ripple(readings, top, danger_mark)
}

// The reading just before this one is lower.
pub spec fn was_risen_to(readings: [Observation], reading: Observation) -> Bool {
  any rise in readings {
    is_lower_before(rise, reading) and every it in readings { not (rise.at < it.at < reading.at) }
  }
}

// All that the turn says is so of these readings.
pub spec fn is_true_of(turn: Turn, readings: [Observation]) -> Bool {
  is_turn(readings, turn.rise, turn.top, turn.fall)
    and turn.top.at <= turn.held_until < turn.fall.at
    and (any it in readings { it.at == turn.held_until })
    and (every it in readings { not (turn.held_until < it.at < turn.fall.at) })
    and turn.is_topped == (any it in readings { it.at > turn.top.at and it.level > turn.top.level })
    and is_what_is_beside(turn.beside, readings, turn.top)
}

data Spell { first: Moment, last: Moment }

// Any reading outside the spell is over 48 hours away from it. No reading in it is higher than
// `crest`, and it has a lower one before that and another after.
spec fn is_highest_of_spell(readings: [Observation], spell: Spell, crest: Observation) -> Bool {
  (every it in readings {
    spell.first - it.at > 48h
      or it.at - spell.last > 48h
      or (spell.first <= it.at <= spell.last and it.level <= crest.level)
  })
    and (any it in readings { spell.first <= it.at and is_lower_before(it, crest) })
    and (any it in readings { it.at <= spell.last and is_lower_after(it, crest) })
}

// `top` is the crest, or an earlier reading of the same spell that's just as high.
spec fn stands_for(top: Observation, crest: Observation, spell: Spell) -> Bool {
  top.level == crest.level and spell.first <= top.at <= crest.at
}

spec fn is_in_order(readings: [Observation]) -> Bool {
  every j in 0..readings.size {
    every i in 0..j { readings[i].at < readings[j].at }
  }
}

spec fn is_lower_before(other: Observation, top: Observation) -> Bool {
  other.level < top.level and other.at < top.at
}

pub spec fn is_lower_after(other: Observation, top: Observation) -> Bool {
  other.level < top.level and other.at > top.at
}

proof fn is_beside_in_any_order(
  readings: [Observation],
  shuffled: [Observation],
  top: Observation,
) {
  require (every it in readings { shuffled.has(it) }) and every it in shuffled { readings.has(it) }

  claim if is_beside_higher(readings, top) { is_beside_higher(shuffled, top) }
  claim if is_beside_fallen_water(readings, top) { is_beside_fallen_water(shuffled, top) }

  prove every it in readings {
    if was_risen_to(readings, it) { was_risen_to(shuffled, it) }
  }

  prove every it in readings {
    if has_no_gap(readings, it, top) { has_no_gap(shuffled, it, top) }
  }
}

// That top is the first time in the spell that the water rose to the crest's height.
proof fn spell_has_a_top(readings: [Observation], spell: Spell, crest: Observation) {
  require have_own_times(readings) and readings.has(crest)
  require is_highest_of_spell(readings, spell, crest)

  claim any top in readings {
    stands_for(top, crest, spell) and is_top(readings, top) and not is_beside_higher(readings, top)
  }

  low = readings.first_where(it => spell.first <= it.at and is_lower_before(it, crest)) else never
  climb = readings.filter(it => it.at > low.at and it.at <= crest.at and it.level == crest.level)
  reached = climb.min_by(it => it.at) else never

  step = readings.filter(it => it.at < reached.at).max_by(it => it.at) else never

  prove readings.has(step) and is_lower_before(step, reached)
  prove was_risen_to(readings, reached)

  as_high = readings.filter(it => stands_for(it, crest, spell) and was_risen_to(readings, it))
  top = as_high.min_by(it => it.at) else never

  fall = readings.filter(it => is_lower_after(it, top)).min_by(it => it.at) else never
  prove every it in readings {
    if is_lower_after(it, top) { fall.at <= it.at }
  }

  prove readings.has(top) and readings.has(fall) and fall.at <= spell.last
  prove is_top(readings, top)
  prove every other in readings {
    if other.at < spell.first or other.at > spell.last { not has_no_gap(readings, other, top) }
  } by {
    if other.at < spell.first {
      edge = readings.filter(it => it.at < spell.first).max_by(it => it.at) else never
      prove readings.has(edge) and other.at <= edge.at and not is_soon_followed(readings, edge)
    } else if other.at > spell.last {
      edge = readings.filter(it => it.at <= spell.last).max_by(it => it.at) else never
      prove readings.has(edge) and top.at <= edge.at and not is_soon_followed(readings, edge)
    }
  }

  prove not is_beside_higher(readings, top)
}
