// Projecting each peak down the river.
import ../share/units { Level, Metres, Observation }
import ./peaks { Peak }

// What the forecast needs to know about a gauge. `downstream` is as in state.Gauge. `overtaken` has
// the tops that rising water is behind, whether or not that has made them ripples.
pub data Post {
  downstream: Duration,
  danger_mark: Level,
  readings: List<Observation>,
  peaks: List<Peak>,
  overtaken: List<Peak>,
}

// A peak that was seen at the post `source`, and when it should reach a post below.
pub data Projection { source: Size, peak: Peak, expected_at: Moment }

// A peak that nobody has seen arrive is still expected for this long after it was due.
const patience = 24h

// A gauge was watching for a peak if it was read this close to when that was due, before or after.
const watch = 6h

// A smaller fall than this may only be a wave against the painted gauge.
const real_fall: Metres = 0.10

// Returns the peaks that are on their way to the post `target`, soonest first. The posts go from
// the top of the river down.
pub fn project(posts: [Post], target: Size, now: Moment) -> List<Projection> {
  require target < posts.size

  // A peak is only expected below where it was seen, and after the travel time between the two.
  claim every it in result {
    it.source < target
      and posts[it.source].peaks.has(it.peak)
      and it.expected_at
        == it.peak.top.at + (posts[target].downstream - posts[it.source].downstream)
  }

  // A warning is given exactly until a gauge on the way has had that peak, or it's a day overdue.
  claim every it in result { is_on_its_way(posts, it.source, it.peak, target, now) }
  claim every upper in 0..target {
    every seen in posts[upper].peaks {
      if is_on_its_way(posts, upper, seen, target, now) {
        any it in result { it.source == upper and it.peak == seen }
      }
    }
  }

  // However peaks are matched, a warning never just disappears. It only gives way to a later peak
  // at the target itself, or to a warning of a later peak from a gauge on the way, and that one
  // lasts until it's a day overdue.
  claim every upper in 0..target {
    every seen in posts[upper].peaks {
      if go_downstream(posts) {
        any nearer in upper..=target {
          any peak in posts[nearer].peaks {
            (if nearer == upper { peak == seen } else { may_replace(peak, seen) })
              and (nearer == target
                or is_long_past(posts, nearer, peak, target, now)
                or any it in result { it.source == nearer and it.peak == peak })
          }
        }
      }
    }
  } by {
    has_last_sighting(posts, upper, seen, target)
  }

  // Gauges that missed a peak can't take its warning away, whatever other waves they've seen.
  claim every upper in 0..target {
    every seen in posts[upper].peaks {
      if go_downstream(posts)
          and is_awaited(posts, upper, seen, target, now)
          and was_missed_on_the_way(posts, upper, seen, target) {
        any it in result { it.source == upper and it.peak == seen }
      }
    }
  }

  // One peak on the way never takes the place of two.
  claim every upper in 0..target {
    every first in posts[upper].peaks {
      every second in posts[upper].peaks {
        if go_downstream(posts)
            and first.top.at < second.top.at
            and is_awaited(posts, upper, first, target, now)
            and is_awaited(posts, upper, second, target, now)
            and not has_two_peaks_on_the_way(posts, upper, first.top.at, target) {
          any it in result {
            it.source == upper and (it.peak == first or it.peak == second)
          }
        }
      }
    }
  }

  claim every j in 0..result.size {
    every i in 0..j { result[i].expected_at <= result[j].expected_at }
  }

  var found = List<Projection>()
  for source in 0..target {
    travel = posts[target].downstream - posts[source].downstream
    for peak in posts[source].peaks {
      is_stale = now > peak.held_until + travel + patience
      if is_stale or is_seen_lower_down(posts, source, peak, target) { continue }
      found.push(Projection { source, peak, expected_at: peak.top.at + travel })
    }
  }

  found.sort_by(it => it.expected_at)
  found
}

// Once a lower gauge has had this same peak, its sighting is the better one to go by. A later wave
// shows that the peak has passed that gauge too, but those below it still have the peak to come.
fn is_seen_lower_down(posts: [Post], source: Size, peak: Peak, target: Size) -> Bool {
  require source < target < posts.size

  claim result == has_been_sighted(posts, source, peak, target)

  origin = posts[source]
  siblings = neighbors(peak, origin.peaks)

  // A lower gauge's peak that fit a low top mustn't be taken for a flood's just because the river
  // has risen over that top.
  overtaken: [Peak] = if peak.is_near_danger_or_above(origin.danger_mark) {
    origin.overtaken
  } else {
    []
  }

  for between in source + 1..=target {
    invariant every above in source + 1..between {
      not is_ended_at(posts, source, peak, above, target)
    }

    post = posts[between]
    travel = post.downstream - origin.downstream
    if not ends_its_own_wait(post, peak, travel, siblings) { continue }
    if between == target or takes_over(post, peak, travel, siblings, overtaken) { return true }
  }

  false
}

// A gauge keeps its own warning through a small dip until the peak is due, and so do those below.
fn ends_its_own_wait(post: Post, upper: Peak, travel: Duration, siblings: [Peak]) -> Bool {
  due = upper.top.at + travel
  post.peaks.any(own => {
    if not shows_it_has_passed(upper, own, travel, siblings) { return false }

    // This looks from the end, since a gauge may have thousands of readings from before its peak.
    fall = post.readings.last_where(it => {
      it.at > own.top.at
        and it.level < own.top.level
        and (it.at >= due or it.level <= own.top.level - real_fall)
    })

    fall is not none
  })
}

// Whether those further down should go by this gauge's peak in place of `upper`, now that its own
// wait has ended.
fn takes_over(
  post: Post,
  upper: Peak,
  travel: Duration,
  siblings: [Peak],
  overtaken: [Peak],
) -> Bool {
  has_seen_it = post.peaks.any(own => {
    is_same_peak(upper, own, travel, siblings) and not is_later_wave(upper, own, travel, overtaken)
  })

  if not has_seen_it { return false }

  // After a silence, a gauge's first reading can look like a crest that has long gone by. So one
  // that wasn't watching has to have seen the peak pass early.
  due = upper.top.at + travel
  was_watching = post.readings.any(it => due - watch <= it.at <= due + watch)
  if was_watching { return true }
  post.peaks.any(own => own.top.at <= due and shows_it_has_passed(upper, own, travel, siblings))
}

// The peaks just before and just after this one. If a lower gauge's peak fits any other better than
// it fits this one, it fits one of these better too.
fn neighbors(peak: Peak, peaks: [Peak]) -> List<Peak> {
  claim every lower: Peak {
    every travel: Duration {
      came_before(lower, peak, travel, result) == came_before(lower, peak, travel, peaks)
        and came_after(lower, peak, travel, result) == came_after(lower, peak, travel, peaks)
    }
  }

  var found = List<Peak>()
  if peaks.filter(it => it.top.at < peak.top.at).max_by(it => it.top.at) is some(previous) {
    found.push(previous)
  }

  if peaks.filter(it => it.top.at > peak.top.at).min_by(it => it.top.at) is some(next) {
    found.push(next)
  }

  found
}

// `siblings` are other peaks at upper's gauge.
fn shows_it_has_passed(upper: Peak, lower: Peak, travel: Duration, siblings: [Peak]) -> Bool {
  claim result == has_passed(lower, upper, travel, siblings)

  // Water that had peaked by the time that an earlier peak was due never cancels a later warning.
  claim every earlier in siblings {
    if earlier.top.at < upper.top.at and lower.top.at - earlier.top.at <= travel and travel > 0h {
      not result
    }
  }

  // One that has been topped may only have been a step on the way up.
  not lower.is_topped and not is_earlier_wave(upper, lower, travel, siblings)
}

fn is_same_peak(upper: Peak, lower: Peak, travel: Duration, siblings: [Peak]) -> Bool {
  claim result == is_sighting(lower, upper, travel, siblings)

  not is_later_wave(upper, lower, travel, siblings)
    and not is_earlier_wave(upper, lower, travel, siblings)
}

fn is_earlier_wave(upper: Peak, lower: Peak, travel: Duration, siblings: [Peak]) -> Bool {
  // One that came in under half the usual time was an earlier wave, or local rain.
  if (lower.top.at - upper.top.at) * 2 < travel { return true }

  // When two peaks travel close together, the first to arrive mustn't be taken for the second.
  early_by = -delay(upper, lower, travel)
  siblings.any(
    other => other.top.at < upper.top.at and delay(other, lower, travel).abs() <= early_by
  )
}

// If the lower gauge was silent while `upper` went by, its next peak mustn't be taken for that one.
fn is_later_wave(upper: Peak, lower: Peak, travel: Duration, siblings: [Peak]) -> Bool {
  if lower.top.at > upper.held_until + travel + patience { return true }

  siblings.any(other => {
    other.top.at > upper.top.at
      and (lower.top.at - other.top.at) * 2 >= travel
      and delay(other, lower, travel).abs() < delay(upper, lower, travel)
  })
}

// This is in microseconds, since two Durations that had reached their limit would tie.
fn delay(upper: Peak, lower: Peak, travel: Duration) -> Int {
  (lower.top.at - upper.top.at).micros() - travel.micros()
}

// The rest is never run. It says what the claims above mean, and is kept apart from the code so
// that one slip can't change both.

pub spec fn travel_between(posts: [Post], upper: Int, lower: Int) -> Duration {
  require 0 <= upper < posts.size and 0 <= lower < posts.size

  posts[lower].downstream - posts[upper].downstream
}

// How many microseconds after `upper` was due that `lower` came. It's negative if that was early.
pub spec fn late_by(lower: Peak, upper: Peak, travel: Duration) -> Int {
  (lower.top.at - upper.top.at).micros() - travel.micros()
}

pub spec fn is_too_soon(lower: Peak, upper: Peak, travel: Duration) -> Bool {
  (lower.top.at - upper.top.at) * 2 < travel
}

// `lower` came in under half the usual time, or it came early and one of the earlier `siblings` of
// `upper` fits it at least as well.
pub spec fn came_before(lower: Peak, upper: Peak, travel: Duration, siblings: [Peak]) -> Bool {
  is_too_soon(lower, upper, travel)
    or (late_by(lower, upper, travel) < 0 and any other in siblings {
      other.top.at < upper.top.at
        and late_by(lower, other, travel).abs() <= late_by(lower, upper, travel).abs()
    })
}

// `lower` came over a day after the end of `upper` was due, or it came late and a later sibling
// fits it better.
pub spec fn came_after(lower: Peak, upper: Peak, travel: Duration, siblings: [Peak]) -> Bool {
  lower.top.at > upper.held_until + travel + 24h
    or (late_by(lower, upper, travel) > 0 and any other in siblings {
      other.top.at > upper.top.at
        and not is_too_soon(lower, other, travel)
        and late_by(lower, other, travel).abs() < late_by(lower, upper, travel).abs()
    })
}

// `lower` is `upper` or a later wave, and its gauge hasn't read higher since.
pub spec fn has_passed(lower: Peak, upper: Peak, travel: Duration, siblings: [Peak]) -> Bool {
  not (lower.is_topped or came_before(lower, upper, travel, siblings))
}

pub spec fn is_sighting(lower: Peak, upper: Peak, travel: Duration, siblings: [Peak]) -> Bool {
  not (came_before(lower, upper, travel, siblings) or came_after(lower, upper, travel, siblings))
}

pub spec fn was_watching_at(post: Post, due: Moment) -> Bool {
  any it in post.readings { due - 6h <= it.at and it.at <= due + 6h }
}

// Since `top`, the gauge has read 10 cm under it, or has read under it at or after `due`.
pub spec fn has_receded(post: Post, top: Observation, due: Moment) -> Bool {
  any it in post.readings {
    it.at > top.at and (top.level - it.level >= 0.10 or (it.level < top.level and it.at >= due))
  }
}

// The peak has passed `between`, and the water there has receded. Unless that's the target, it also
// has to have seen the peak. Its late peaks only count for that if it was watching and, for a peak
// near danger or above, if no overtaken top fits them better.
pub spec fn is_ended_at(posts: [Post], source: Int, peak: Peak, between: Int, target: Int) -> Bool {
  require 0 <= source <= between < posts.size

  (travel, siblings) = (travel_between(posts, source, between), posts[source].peaks)
  (post, due) = (posts[between], peak.top.at + travel)
  is_own_wait_over = any own in post.peaks {
    has_passed(own, peak, travel, siblings) and has_receded(post, own.top, due)
  }

  if between == target or not is_own_wait_over { return is_own_wait_over }

  was_watching = was_watching_at(post, due)
  is_high = posts[source].danger_mark - peak.top.level <= 0.50
  (any lower in post.peaks {
    has_passed(lower, peak, travel, siblings) and (was_watching or lower.top.at <= due)
  })
    and any lower in post.peaks {
      is_sighting(lower, peak, travel, siblings)
        and not (is_high and came_after(lower, peak, travel, posts[source].overtaken))
    }
}

pub spec fn has_been_sighted(posts: [Post], source: Int, peak: Peak, target: Int) -> Bool {
  require 0 <= source <= target < posts.size

  any between in source + 1..=target { is_ended_at(posts, source, peak, between, target) }
}

// It's over a day since the end of this peak should have reached `target`.
pub spec fn is_long_past(posts: [Post], source: Int, peak: Peak, target: Int, now: Moment) -> Bool {
  require 0 <= source <= target < posts.size

  now > peak.held_until + travel_between(posts, source, target) + 24h
}

pub spec fn is_on_its_way(
  posts: [Post],
  source: Int,
  peak: Peak,
  target: Int,
  now: Moment,
) -> Bool {
  require 0 <= source <= target < posts.size

  not has_been_sighted(posts, source, peak, target)
    and not is_long_past(posts, source, peak, target, now)
}

pub spec fn go_downstream(posts: [Post]) -> Bool {
  every j in 0..posts.size {
    every i in 0..j { posts[i].downstream < posts[j].downstream }
  }
}

// `peak` came after `seen`, and the water there hasn't been higher since.
pub spec fn may_replace(peak: Peak, seen: Peak) -> Bool {
  peak.top.at > seen.top.at and not peak.is_topped
}

// `target` has had no peak since this one was seen, and it isn't yet a day overdue there.
spec fn is_awaited(posts: [Post], source: Int, peak: Peak, target: Int, now: Moment) -> Bool {
  require 0 <= source <= target < posts.size

  not is_long_past(posts, source, peak, target, now)
    and every it in posts[target].peaks { it.top.at <= peak.top.at }
}

// Each peak on the way came before this one was seen, or over a day after its end was due, or once
// a later peak was due.
spec fn was_missed_on_the_way(posts: [Post], source: Int, peak: Peak, target: Int) -> Bool {
  require 0 <= source <= target < posts.size

  every between in source + 1..target {
    travel = travel_between(posts, source, between)
    every it in posts[between].peaks {
      it.top.at <= peak.top.at
        or it.top.at > peak.held_until + travel + 24h
        or any later in posts[source].peaks {
          later.top.at > peak.top.at and it.top.at >= later.top.at + travel
        }
    }
  }
}

spec fn has_two_peaks_on_the_way(posts: [Post], source: Int, since: Moment, target: Int) -> Bool {
  require 0 <= source <= target < posts.size

  any i in source + 1..target {
    any j in source + 1..target {
      any a in posts[i].peaks {
        any b in posts[j].peaks { a.top.at > since and b.top.at > since and (i != j or a != b) }
      }
    }
  }
}

// While a gauge is warned of a peak, so is each one further down. Only a later peak below that
// gauge can make it otherwise, and nothing that was read there or above it can.
pub proof fn a_warning_goes_on_down(posts: [Post], middle: Size, target: Size, now: Moment) {
  require middle < target < posts.size and go_downstream(posts)

  claim every kept in project(posts, middle, now) {
    (any it in project(posts, target, now) { it.source == kept.source and it.peak == kept.peak })
      or any lower in middle + 1..=target {
        any own in posts[lower].peaks { own.top.at > kept.peak.top.at }
      }
  }
}

// Following a peak from one sighting to the next ends with one that nothing has taken over.
proof fn has_last_sighting(posts: [Post], source: Size, seen: Peak, target: Size) {
  require source <= target < posts.size and posts[source].peaks.has(seen) and go_downstream(posts)

  claim any nearer in source..=target {
    any peak in posts[nearer].peaks {
      (if nearer == source { peak == seen } else { may_replace(peak, seen) })
        and not has_been_sighted(posts, nearer, peak, target)
    }
  }

  decreases target - source

  prove every between in source + 1..=target {
    every lower in posts[between].peaks {
      if has_passed(lower, seen, travel_between(posts, source, between), posts[source].peaks) {
        any nearer in source + 1..=target {
          any peak in posts[nearer].peaks {
            may_replace(peak, seen) and not has_been_sighted(posts, nearer, peak, target)
          }
        }
      }
    }
  } by {
    has_last_sighting(posts, between, lower, target)
  }
}
