// What's known about the peak at one gauge: when and how high it's expected, or else when it
// passed.
import icons { Icon }
import ../../share/condition { Status, margin_text }
import ../../share/estimate { Estimate }
import ../../src/board { Arrival, Station }
import ./wording { due_text, when_text }

pub view PeakOutlook(station: Station, now: Moment, lists_all: Bool = false) {
  <div class="outlook">
    if station.arrivals.first() is some(next) {
      verb = if next.expected_at < now { "was due" } else { "expected" }
      <p><strong>"Peak {verb} {when_text(next.expected_at, now)}"</strong></p>
      <p class="muted">"{due_text(next.expected_at, now)}, from {next.from_name}"</p>
      <Height arrival={next} status={station.status} now={now} gives_basis={lists_all}/>
      others = station.arrivals.size - 1
      given = if lists_all {
        List.filled_by(others, i => i + 1)
      } else {
        summarized(station.arrivals, now)
      }
      for i in given key i {
        other = station.arrivals[i]
        <p class="another muted">{another_text(other, now)}</p>
        <Height arrival={other} status={station.status} now={now} gives_basis={lists_all}/>
      }
      if others > given.size {
        <p class="another muted">"and {others - given.size} more"</p>
      }
    } else if station.peaks.last() is some(peak) {
      is_topped = station.recent.any(it => it.at > peak.at and it.level > peak.level)
      <p>"Peaked {when_text(peak.at, now)}"</p>
      if station.status.may_give(peak.level, now) {
        <p class="muted">
          "at {peak.level} m"
          if is_topped { ", and has risen higher since" }
        </p>
      } else if is_topped {
        <p class="muted">"and has risen higher since"</p>
      }
    } else {
      <p class="muted">"No peak is being followed"</p>
    }
  </div>
}

view Height(arrival: Arrival, status: Status, now: Moment, gives_basis: Bool) {
  <EstimateLine estimate={arrival.estimate} status={status} now={now} gives_basis={gives_basis}/>
  if arrival.is_topped { <p class="behind">"Higher water is behind it"</p> }
}

// `status` is that of the waiting gauge.
pub view EstimateLine(estimate: Estimate, status: Status, now: Moment, gives_basis: Bool = false) {
  if status.may_give(estimate.height, now) {
    is_dangerous = estimate.height >= status.danger_mark
    <p class="estimate" class.dangerous={is_dangerous}>
      if is_dangerous { <Icon name={icons.triangle_alert}/> }
      "about {estimate.height} m, {margin_text(estimate.height, status.danger_mark)}"
    </p>
    if gives_basis {
      <p class="basis muted">
        match estimate.basis {
          :past_floods => "This rests on past floods"
          :danger_marks => "This rests only on danger marks"
        }
      </p>
    }
  }
}

fn another_text(arrival: Arrival, now: Moment) -> Text {
  "Another {when_text(arrival.expected_at, now)}, from {arrival.from_name}"
}

// Returns the positions of the peaks that a summary gives after the first. Those that are past due
// mustn't crowd out one that's still to come, and nor must low ones crowd out the highest.
fn summarized(arrivals: [Arrival], now: Moment) -> List<Int> {
  claim every i in result { 1 <= i < arrivals.size }

  // No peak that's left out is higher than all of those that are given.
  claim every it in arrivals {
    it.estimate.height <= arrivals[0].estimate.height
      or any i in result { it.estimate.height <= arrivals[i].estimate.height }
  }

  if arrivals.size < 2 { return [] }
  others = arrivals[1..]
  next = 1 + (others.find_where(it => it.expected_at >= now) else (others.size - 1))
  var highest = 0
  for i, arrival in arrivals {
    if arrival.estimate.height > arrivals[highest].estimate.height { highest = i }
  }

  if highest == 0 or arrivals[highest].estimate.height == arrivals[next].estimate.height {
    return [next]
  }

  [min(next, highest), max(next, highest)]
}
