// Estimating how high a peak will be at a gauge that's waiting for it.
import ../share/condition { Status }
import ../share/estimate { Estimate }
import ../share/units { Level, Metres, Observation }

// One past flood's crest at the peak's source, and at the waiting gauge.
pub data Pair { source: Level, waiting: Level }

// A reading from longer than this before a peak's top says nothing of the water that it will meet.
const reading_counts_for = 48h

pub fn for_peak(
  peak: Observation,
  source_mark: Level,
  waiting: Status,
  floods: [Pair],
) -> Estimate {
  claim (result.basis is :danger_marks) == floods.is_empty()

  spec worked = by_floods(peak.level, floods) else (peak.level - source_mark + waiting.danger_mark)
  claim result.height
    == if waiting.latest is some(last) and not (peak.at - last.at > 48h) and last.level > worked {
      last.level
    } else {
      worked
    }

  var estimate = match by_floods(peak.level, floods) {
    some(height) => Estimate { height, basis: :past_floods }
    none => Estimate {
      height: waiting.danger_mark + (peak.level - source_mark),
      basis: :danger_marks,
    }
  }

  if waiting.latest is some(latest) and peak.at - latest.at <= reading_counts_for {
    estimate.height = max(estimate.height, latest.level)
  }

  estimate
}

// Returns none if there are no floods.
fn by_floods(level: Level, floods: [Pair]) -> Metres? {
  claim (result is none) == floods.is_empty()
  claim every end in floods {
    if is_at_or_beyond(level, end, floods) {
      result is some(height) and height - counted(end, floods).waiting == level - end.source
    }
  }

  claim every low in floods {
    every high in floods {
      if is_between(level, low, high, floods) {
        result == some(on_line(counted(low, floods), counted(high, floods), level))
      }
    }
  }

  // A peak that's as high as a past flood is never expected to stay under what that one reached.
  claim every flood in floods {
    if flood.source <= level { result is some(height) and height >= flood.waiting }
  }

  under = floods.filter(it => it.source <= level).max_by(it => it.source)
  over = floods.filter(it => it.source > level).min_by(it => it.source)
  match (under, over) {
    (some(low), some(high)) => on_line(counted(low, floods), counted(high, floods), level)
    (some(end), none) | (none, some(end)) => counted(end, floods).waiting + (level - end.source)
    (none, none) => none
  }
}

// Records can disagree, and a higher peak mustn't get a lower estimate because of that.
fn counted(flood: Pair, floods: [Pair]) -> Pair {
  claim result.source == flood.source and result.waiting >= flood.waiting
  claim every it in floods { it.source > flood.source or it.waiting <= result.waiting }
  claim result == flood
    or any it in floods { it.source <= flood.source and it.waiting == result.waiting }

  var waiting = flood.waiting
  for other in floods {
    if other.source <= flood.source { waiting = max(waiting, other.waiting) }
  }

  Pair { ..flood, waiting }
}

fn on_line(low: Pair, high: Pair, level: Level) -> Metres {
  require low.source < high.source

  // It's the lowest whole centimetre that isn't under the line.
  claim not is_under_line(result.units, low, high, level)
    and is_under_line(result.units - 1, low, high, level)

  (rise, run) = ((high.waiting - low.waiting).units, (high.source - low.source).units)
  low.waiting + Metres.units((rise * (level - low.source).units).ceil_div(run))
}

// The rest is never run. It says what the claims above mean, and is kept apart from the code so
// that one slip can't change both.

spec fn is_at_or_beyond(level: Level, end: Pair, floods: [Pair]) -> Bool {
  (every it in floods { it.source <= end.source <= level })
    or every it in floods { level <= end.source <= it.source }
}

spec fn is_between(level: Level, low: Pair, high: Pair, floods: [Pair]) -> Bool {
  low.source <= level < high.source
    and every it in floods { not (low.source < it.source < high.source) }
}

spec fn is_under_line(centimetres: Int, low: Pair, high: Pair, level: Level) -> Bool {
  (centimetres - low.waiting.units) * (high.source.units - low.source.units)
    < (high.waiting.units - low.waiting.units) * (level.units - low.source.units)
}

pub proof fn a_higher_peak_is_never_lower(
  lower: Observation,
  higher: Observation,
  source_mark: Level,
  waiting: Status,
  floods: [Pair],
) {
  require lower.at == higher.at and lower.level <= higher.level

  claim for_peak(lower, source_mark, waiting, floods).height
    <= for_peak(higher, source_mark, waiting, floods).height

  if not floods.is_empty() { rises_with_the_peak(lower.level, higher.level, floods) }
}

proof fn rises_with_the_peak(lower: Level, higher: Level, floods: [Pair]) {
  require lower <= higher and not floods.is_empty()

  claim by_floods(lower, floods) is some(less)
    and by_floods(higher, floods) is some(more)
    and less <= more

  (less, more) = (by_floods(lower, floods) else never, by_floods(higher, floods) else never)
  under = floods.filter(it => it.source <= lower).max_by(it => it.source)
  over = floods.filter(it => it.source > lower).min_by(it => it.source)
  if over is some(high) {
    if under is some(low) {
      (from, to) = (counted(low, floods), counted(high, floods))
      prove less == on_line(from, to, lower)
      prove if higher < high.source { is_between(higher, low, high, floods) }
      line_rises(from, to, lower, min(higher, high.source))
    }

    // A flood that's between the two peaks is between their estimates too.
    prove less <= counted(high, floods).waiting
    prove if high.source <= higher { counted(high, floods).waiting <= more }
  }
}

proof fn line_rises(low: Pair, high: Pair, lower: Level, higher: Level) {
  require low.source < high.source and low.waiting <= high.waiting
  require low.source <= lower <= higher <= high.source

  claim on_line(low, high, lower) <= on_line(low, high, higher) <= high.waiting
}
