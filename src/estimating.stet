// Estimating how high a peak will be at a gauge that's waiting for it.
import ../share/condition { Status }
import ../share/estimate { Estimate }
import ../share/units { Level, Metres, Observation }

// One past flood's crest at the peak's source, and at the waiting gauge.
pub data Pair { source: Level, waiting: Level }

// A reading from longer than this before a peak's top says nothing of the water that it will meet.
const reading_counts_for = 48h

pub fn for_peak(
  peak: Observation,
  source_mark: Level,
  waiting: Status,
  floods: [Pair],
) -> Estimate {
  var estimate = match by_floods(peak.level, floods) {
    some(height) => Estimate { height, basis: :past_floods }
    none => Estimate {
      height: waiting.danger_mark + (peak.level - source_mark),
      basis: :danger_marks,
    }
  }

  if waiting.latest is some(latest) and peak.at - latest.at <= reading_counts_for {
    estimate.height = max(estimate.height, latest.level)
  }

  estimate
}

// Returns none if there are no floods.
fn by_floods(level: Level, floods: [Pair]) -> Metres? {
  under = floods.filter(it => it.source <= level).max_by(it => it.source)
  over = floods.filter(it => it.source > level).min_by(it => it.source)
  match (under, over) {
    (some(low), some(high)) => on_line(counted(low, floods), counted(high, floods), level)
    (some(end), none) | (none, some(end)) => counted(end, floods).waiting + (level - end.source)
    (none, none) => none
  }
}

// Records can disagree, and a higher peak mustn't get a lower estimate because of that.
fn counted(flood: Pair, floods: [Pair]) -> Pair {
  var waiting = flood.waiting
  for other in floods {
    if other.source <= flood.source { waiting = max(waiting, other.waiting) }
  }

  Pair { ..flood, waiting }
}

fn on_line(low: Pair, high: Pair, level: Level) -> Metres {
  require low.source < high.source

  (rise, run) = ((high.waiting - low.waiting).units, (high.source - low.source).units)
  low.waiting + Metres.units((rise * (level - low.source).units).ceil_div(run))
}
