// What's known about the peak at one gauge: when it's expected, or else when it passed.
import ../../src/board { Station }
import ./wording { due_text, when_text }

pub view PeakOutlook(station: Station, now: Moment) {
  <div class="outlook">
    if station.arrivals.first() is some(next) {
      verb = if next.expected_at < now { "was due" } else { "expected" }
      <p><strong>"Peak {verb} {when_text(next.expected_at, now)}"</strong></p>
      <p class="muted">"{due_text(next.expected_at, now)}, from {next.from_name}"</p>
      if station.arrivals.get(1) is some(second) {
        <p class="muted">
          "Another {when_text(second.expected_at, now)}, from {second.from_name}"
          if station.arrivals.size > 2 { ", and {station.arrivals.size - 2} more" }
        </p>
      }
    } else if station.peaks.last() is some(peak) {
      <p>"Peaked {when_text(peak.at, now)}"</p>
      <p class="muted">
        "at {peak.level} m"
        if station.recent.any(it => it.at > peak.at and it.level > peak.level) {
          ", and has risen higher since"
        }
      </p>
    } else {
      <p class="muted">"No peak is being followed"</p>
    }
  </div>
}
