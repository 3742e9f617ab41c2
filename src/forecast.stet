// Projecting each peak down the river.
import ./peaks { Peak }

// What the forecast needs to know about a gauge. `downstream` is as in state.Gauge.
pub data Post { downstream: Duration, peaks: List<Peak> }

// A peak that was seen at the post `source`, and when it should reach a post below.
pub data Projection { source: Size, peak: Peak, expected_at: Moment }

// A peak that nobody has seen arrive is still expected for this long after it was due.
const patience = 24h

// Returns the peaks that are on their way to the post `target`, soonest first. The posts go from
// the top of the river down.
pub fn project(posts: [Post], target: Size, now: Moment) -> List<Projection> {
  require target < posts.size

  // A peak is only expected below where it was seen, and after the travel time between the two.
  claim every it in result {
    it.source < target
      and posts[it.source].peaks.has(it.peak)
      and it.expected_at
        == it.peak.top.at + (posts[target].downstream - posts[it.source].downstream)
  }

  // No warning is dropped before it's due, unless a gauge on the way has had a peak of its own.
  claim every upper in 0..target {
    every seen in posts[upper].peaks {
      if now <= seen.held_until + (posts[target].downstream - posts[upper].downstream)
          and posts[upper + 1..target + 1].all(post => post.peaks.is_empty()) {
        any it in result { it.source == upper and it.peak == seen }
      }
    }
  }

  var found = List<Projection>()
  for source in 0..target {
    travel = posts[target].downstream - posts[source].downstream
    for peak in posts[source].peaks {
      is_stale = now > peak.held_until + travel + patience
      if is_stale or is_seen_lower_down(posts, source, peak, target) { continue }
      found.push(Projection { source, peak, expected_at: peak.top.at + travel })
    }
  }

  found.sort_by(it => it.expected_at)
  found
}

// Once a lower gauge has had this same peak, its sighting is the better one to go by.
fn is_seen_lower_down(posts: [Post], source: Size, peak: Peak, target: Size) -> Bool {
  require source < target < posts.size

  posts[source + 1..target + 1].any(post => {
    travel = post.downstream - posts[source].downstream
    post.peaks.any(lower => is_same_peak(peak, lower, travel, posts[source].peaks))
  })
}

// Whether `lower` shows that `upper` has arrived. `siblings` are all the peaks at upper's gauge.
fn is_same_peak(upper: Peak, lower: Peak, travel: Duration, siblings: [Peak]) -> Bool {
  // One that has been topped was only a step on the way up.
  if lower.is_topped { return false }

  // One that came in under half the usual time was an earlier wave, or local rain.
  took = lower.top.at - upper.top.at
  if took * 2 < travel { return false }

  // When two peaks travel close together, the first to arrive mustn't be taken for the second.
  early_by = travel - took
  not siblings.any(other => {
    other.top.at < upper.top.at and (lower.top.at - other.top.at - travel).abs() < early_by
  })
}
