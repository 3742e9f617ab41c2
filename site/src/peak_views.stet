// What's known about the peak at one gauge: when it's expected, or else when it passed.
import ../../src/board { Arrival, Station }
import ./wording { due_text, when_text }

pub view PeakOutlook(station: Station, now: Moment, lists_all: Bool = false) {
  <div class="outlook">
    if station.arrivals.first() is some(next) {
      verb = if next.expected_at < now { "was due" } else { "expected" }
      <p><strong>"Peak {verb} {when_text(next.expected_at, now)}"</strong></p>
      <p class="muted">"{due_text(next.expected_at, now)}, from {next.from_name}"</p>
      others = station.arrivals[1..]
      if lists_all {
        for i, other in others key i { <p class="muted">{another_text(other, now)}</p> }
      } else if most_pressing(others, now) is some(other) {
        <p class="muted">
          {another_text(other, now)}
          if others.size > 1 { ", and {others.size - 1} more" }
        </p>
      }
    } else if station.peaks.last() is some(peak) {
      is_topped = station.recent.any(it => it.at > peak.at and it.level > peak.level)
      <p>"Peaked {when_text(peak.at, now)}"</p>
      if station.status.may_give(peak.level, now) {
        <p class="muted">
          "at {peak.level} m"
          if is_topped { ", and has risen higher since" }
        </p>
      } else if is_topped {
        <p class="muted">"and has risen higher since"</p>
      }
    } else {
      <p class="muted">"No peak is being followed"</p>
    }
  </div>
}

fn another_text(arrival: Arrival, now: Moment) -> Text {
  "Another {when_text(arrival.expected_at, now)}, from {arrival.from_name}"
}

// Peaks that are past due mustn't crowd out one that's still to come.
fn most_pressing(arrivals: [Arrival], now: Moment) -> Arrival? {
  arrivals.first_where(it => it.expected_at >= now) else return arrivals.last()
}
