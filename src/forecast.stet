// Projecting each peak down the river.
import ../share/units { Level, Metres, Observation }
import ./peaks { Turn }

// What the forecast needs to know about a gauge. `downstream` is as in state.Gauge. `overtaken` has
// the low tops that aren't among its `peaks` only because rising water has made ripples of them.
pub data Post {
  downstream: Duration,
  danger_mark: Level,
  readings: List<Observation>,
  peaks: List<Turn>,
  overtaken: List<Turn>,
}

// A peak that was seen at the post `source`, and when it should reach a post below.
pub data Projection { source: Size, peak: Turn, expected_at: Moment }

// A peak that nobody has seen arrive is still expected for this long after it was due.
const patience = 24h

// A gauge was watching for a peak if it was read this close to when that was due, before or after.
const watch = 6h

// A smaller fall than this may only be the water lapping at the painted gauge.
const real_fall: Metres = 0.10

// Returns the peaks that are on their way to the post `target`, soonest first. The posts go from
// the top of the river down.
pub fn project(posts: [Post], target: Size, now: Moment) -> List<Projection> {
  require target < posts.size

  // A peak is only expected below where it was seen, and after the travel time between the two.
  claim every it in result {
    it.source < target
      and posts[it.source].peaks.has(it.peak)
      and it.expected_at
        == it.peak.top.at + (posts[target].downstream - posts[it.source].downstream)
  }

  // A warning is given exactly until a gauge on the way has had that peak, or it's a day overdue.
  claim every it in result { is_on_its_way(posts, it.source, it.peak, target, now) }
  claim every upper in 0..target {
    every seen in posts[upper].peaks {
      if is_on_its_way(posts, upper, seen, target, now) {
        any it in result { it.source == upper and it.peak == seen }
      }
    }
  }

  // However peaks are matched, a warning never just disappears. It only gives way to a later peak
  // at the target itself, or to a warning of a later peak from a gauge on the way, and that one
  // lasts until it's a day overdue.
  claim every upper in 0..target {
    every seen in posts[upper].peaks {
      if go_downstream(posts) {
        any nearer in upper..=target {
          any peak in posts[nearer].peaks {
            (if nearer == upper { peak == seen } else { may_replace(peak, seen) })
              and (nearer == target
                or is_long_past(posts, nearer, peak, target, now)
                or any it in result { it.source == nearer and it.peak == peak })
          }
        }
      }
    }
  } by {
    has_last_warning(posts, upper, seen, target)
  }

  // Gauges that missed a peak can't take its warning away, whatever other peaks they've seen.
  claim every upper in 0..target {
    every seen in posts[upper].peaks {
      if go_downstream(posts)
          and is_awaited(posts, upper, seen, target, now)
          and was_missed_on_the_way(posts, upper, seen, target) {
        any it in result { it.source == upper and it.peak == seen }
      }
    }
  }

  // One peak on the way never takes the place of two.
  claim every upper in 0..target {
    every first in posts[upper].peaks {
      every second in posts[upper].peaks {
        if go_downstream(posts)
            and first.top.at < second.top.at
            and is_awaited(posts, upper, first, target, now)
            and is_awaited(posts, upper, second, target, now)
            and not has_two_peaks_on_the_way(posts, upper, first.top.at, target) {
          any it in result {
            it.source == upper and (it.peak == first or it.peak == second)
          }
        }
      }
    }
  }

  claim every j in 0..result.size {
    every i in 0..j { result[i].expected_at <= result[j].expected_at }
  }

  var found = List<Projection>()
  for source in 0..target {
    travel = posts[target].downstream - posts[source].downstream
    for peak in posts[source].peaks {
      is_stale = now > peak.held_until + travel + patience
      if is_stale or has_warning_ended(posts, source, peak, target) { continue }
      found.push(Projection { source, peak, expected_at: peak.top.at + travel })
    }
  }

  found.sort_by(it => it.expected_at)
  found
}

// Whether the gauges below `source`, down to `target`, have ended this peak's warning at `target`.
fn has_warning_ended(posts: [Post], source: Size, peak: Turn, target: Size) -> Bool {
  require source < target < posts.size

  claim result == is_ended(posts, source, peak, target)

  origin = posts[source]
  (previous, next) = (previous_rival(origin, peak), next_rival(origin, peak))
  for between in source + 1..=target {
    invariant every above in source + 1..between {
      not is_ended_at(posts, source, peak, above, target)
    }

    post = posts[between]
    awaited = Awaited { peak, travel: post.downstream - origin.downstream, previous, next }
    prove awaited.is_on(trip_to(posts, source, peak, between))
    if not awaited.ends_at(post) { continue }
    if between == target or awaited.gives_way_to(post) { return true }
  }

  false
}

// A peak, as it's awaited at one gauge below. Each of that gauge's own peaks may be this one, or
// may be a rival: another top from the same source. If any rival fits better then one of the
// nearest two does, so only their times are kept.
data Awaited { peak: Turn, travel: Duration, previous: Moment?, next: Moment? }

fn previous_rival(origin: Post, peak: Turn) -> Moment? {
  claim is_previous_rival(result, origin, peak)

  origin.peaks.filter(it => it.top.at < peak.top.at).max_by(it => it.top.at)?.top.at
}

// A lower gauge's peak that fit a low top mustn't be taken for a flood's just because the river has
// risen over that top. So behind a flood, an overtaken top is still a rival.
fn next_rival(origin: Post, peak: Turn) -> Moment? {
  claim is_next_rival(result, origin, peak)

  next = first_after(peak, origin.peaks)
  if not peak.is_near_danger_or_above(origin.danger_mark) { return next }
  overtaken = first_after(peak, origin.overtaken) else return next
  min(overtaken, next else overtaken)
}

fn first_after(peak: Turn, others: [Turn]) -> Moment? {
  others.filter(it => it.top.at > peak.top.at).min_by(it => it.top.at)?.top.at
}

fn Awaited.due(self) -> Moment { @peak.top.at + @travel }

// Whether the gauge's own wait is over. It keeps its warning through a small dip until the peak is
// due, and so do those below.
fn Awaited.ends_at(self, post: Post) -> Bool {
  due = @due()
  post.peaks.any(own => {
    if not @is_shown_past_by(own) { return false }

    // This looks from the end, since a gauge may have thousands of readings from before its peak.
    fall = post.readings.last_where(it => {
      it.at > own.top.at
        and it.level < own.top.level
        and (it.at >= due or it.level <= own.top.level - real_fall)
    })

    fall is not none
  })
}

// Whether those further down should go by this gauge's peak instead, now that its own wait is over.
// A later peak ends that wait too, but those below then still have this one to come.
fn Awaited.gives_way_to(self, post: Post) -> Bool {
  if not post.peaks.any(own => @is_same_as(own)) { return false }

  // After a silence, a gauge's first reading can look like a crest that has long gone by. So one
  // that wasn't watching has to have seen the peak pass early.
  due = @due()
  was_watching = post.readings.any(it => due - watch <= it.at <= due + watch)
  was_watching or post.peaks.any(own => own.top.at <= due and @is_shown_past_by(own))
}

fn Awaited.is_shown_past_by(self, own: Turn) -> Bool {
  claim every trip: Trip {
    if @is_on(trip) { result == shows_it_has_passed(own, trip) }
  }

  // Water that had peaked by the time that an earlier peak was due never cancels a later warning.
  claim every trip: Trip {
    every earlier in trip.origin.peaks {
      if @is_on(trip)
          and earlier.top.at < @peak.top.at
          and own.top.at - earlier.top.at <= @travel
          and @travel > 0h {
        not result
      }
    }
  }

  // One that has been topped may only have been a step on the way up.
  not own.is_topped and not @is_later_than(own)
}

fn Awaited.is_same_as(self, own: Turn) -> Bool {
  claim every trip: Trip {
    if @is_on(trip) { result == is_sighting(own, trip) }
  }

  not @is_earlier_than(own) and not @is_later_than(own)
}

// When two peaks travel close together, the first to arrive mustn't be taken for the second.
fn Awaited.is_later_than(self, own: Turn) -> Bool {
  if not @could_reach(own, @peak.top.at) { return true }
  previous = @previous else return false
  @delay(own, previous).abs() <= -@delay(own, @peak.top.at)
}

// If the gauge was silent while this peak went by, its next one mustn't be taken for this.
fn Awaited.is_earlier_than(self, own: Turn) -> Bool {
  if own.top.at > @peak.held_until + @travel + patience { return true }
  next = @next else return false
  @could_reach(own, next) and @delay(own, next).abs() < @delay(own, @peak.top.at)
}

// One that came in under half the usual time was an earlier peak, or local rain.
fn Awaited.could_reach(self, own: Turn, left_at: Moment) -> Bool {
  (own.top.at - left_at) * 2 >= @travel
}

// How late `own` is for a top that left the source at `left_at`. This is in microseconds, since two
// Durations that had reached their limit would tie.
fn Awaited.delay(self, own: Turn, left_at: Moment) -> Int {
  (own.top.at - left_at).micros() - @travel.micros()
}

// The rest is never run. It says what the claims above mean, and is kept apart from the code so
// that one slip can't change both.

pub spec fn travel_between(posts: [Post], upper: Int, lower: Int) -> Duration {
  require 0 <= upper < posts.size and 0 <= lower < posts.size

  posts[lower].downstream - posts[upper].downstream
}

// A peak on its way from `origin` to a gauge below. `own` is always one of the lower gauge's peaks.
spec data Trip { origin: Post, peak: Turn, travel: Duration }

spec fn trip_to(posts: [Post], source: Int, peak: Turn, between: Int) -> Trip {
  require 0 <= source <= between < posts.size

  Trip { origin: posts[source], peak, travel: travel_between(posts, source, between) }
}

// How many microseconds late `own` is for a top that left at `left_at`. It's negative if it's
// early.
spec fn late_by(own: Turn, left_at: Moment, travel: Duration) -> Int {
  (own.top.at - left_at).micros() - travel.micros()
}

spec fn is_too_soon(own: Turn, left_at: Moment, travel: Duration) -> Bool {
  (own.top.at - left_at) * 2 < travel
}

// A peak at the same gauge came before this one, at the time `at`.
spec fn is_earlier_rival(at: Moment, origin: Post, peak: Turn) -> Bool {
  at < peak.top.at and any other in origin.peaks { other.top.at == at }
}

// One came after it. If this peak was near danger or above, an overtaken top counts too.
spec fn is_later_rival(at: Moment, origin: Post, peak: Turn) -> Bool {
  at > peak.top.at
    and ((any other in origin.peaks { other.top.at == at })
      or (origin.danger_mark - peak.top.level <= 0.50
        and any other in origin.overtaken { other.top.at == at }))
}

// `own` came in under half the usual time, or it came early and an earlier rival fits it at least
// as well.
spec fn came_before(own: Turn, trip: Trip) -> Bool {
  late = late_by(own, trip.peak.top.at, trip.travel)
  is_too_soon(own, trip.peak.top.at, trip.travel)
    or (late < 0 and any at: Moment {
      is_earlier_rival(at, trip.origin, trip.peak)
        and late_by(own, at, trip.travel).abs() <= late.abs()
    })
}

// `own` came over a day after the end of the peak was due, or it came late and a later rival fits
// it better.
spec fn came_after(own: Turn, trip: Trip) -> Bool {
  late = late_by(own, trip.peak.top.at, trip.travel)
  own.top.at > trip.peak.held_until + trip.travel + 24h
    or (late > 0 and any at: Moment {
      is_later_rival(at, trip.origin, trip.peak)
        and not is_too_soon(own, at, trip.travel)
        and late_by(own, at, trip.travel).abs() < late.abs()
    })
}

// `own` is that peak or a later one, and its gauge hasn't read higher since.
spec fn shows_it_has_passed(own: Turn, trip: Trip) -> Bool {
  not (own.is_topped or came_before(own, trip))
}

spec fn is_sighting(own: Turn, trip: Trip) -> Bool {
  not (came_before(own, trip) or came_after(own, trip))
}

spec fn is_previous_rival(found: Moment?, origin: Post, peak: Turn) -> Bool {
  (if found is some(at) { is_earlier_rival(at, origin, peak) }) and every other: Moment {
    if is_earlier_rival(other, origin, peak) { found is some(at) and other <= at }
  }
}

spec fn is_next_rival(found: Moment?, origin: Post, peak: Turn) -> Bool {
  (if found is some(at) { is_later_rival(at, origin, peak) }) and every other: Moment {
    if is_later_rival(other, origin, peak) { found is some(at) and at <= other }
  }
}

spec fn Awaited.is_on(self, trip: Trip) -> Bool {
  @peak == trip.peak
    and @travel == trip.travel
    and is_previous_rival(@previous, trip.origin, @peak)
    and is_next_rival(@next, trip.origin, @peak)
}

pub spec fn was_watching_at(post: Post, due: Moment) -> Bool {
  any it in post.readings { due - 6h <= it.at and it.at <= due + 6h }
}

// Since `top`, the gauge has read 10 cm under it, or has read under it at or after `due`.
pub spec fn has_receded(post: Post, top: Observation, due: Moment) -> Bool {
  any it in post.readings {
    it.at > top.at and (top.level - it.level >= 0.10 or (it.level < top.level and it.at >= due))
  }
}

// The peak has passed `between`, and the water there has receded. Unless that's the target, it also
// has to have seen the peak, and its late peaks only show the passing if it was watching.
pub spec fn is_ended_at(posts: [Post], source: Int, peak: Turn, between: Int, target: Int) -> Bool {
  require 0 <= source <= between < posts.size

  (trip, post) = (trip_to(posts, source, peak, between), posts[between])
  due = peak.top.at + trip.travel
  is_own_wait_over = any own in post.peaks {
    shows_it_has_passed(own, trip) and has_receded(post, own.top, due)
  }

  if between == target or not is_own_wait_over { return is_own_wait_over }

  was_watching = was_watching_at(post, due)
  (any own in post.peaks {
    shows_it_has_passed(own, trip) and (was_watching or own.top.at <= due)
  }) and any own in post.peaks { is_sighting(own, trip) }
}

pub spec fn is_ended(posts: [Post], source: Int, peak: Turn, target: Int) -> Bool {
  require 0 <= source <= target < posts.size

  any between in source + 1..=target { is_ended_at(posts, source, peak, between, target) }
}

// It's over a day since the end of this peak should have reached `target`.
pub spec fn is_long_past(posts: [Post], source: Int, peak: Turn, target: Int, now: Moment) -> Bool {
  require 0 <= source <= target < posts.size

  now > peak.held_until + travel_between(posts, source, target) + 24h
}

pub spec fn is_on_its_way(
  posts: [Post],
  source: Int,
  peak: Turn,
  target: Int,
  now: Moment,
) -> Bool {
  require 0 <= source <= target < posts.size

  not is_ended(posts, source, peak, target) and not is_long_past(posts, source, peak, target, now)
}

pub spec fn go_downstream(posts: [Post]) -> Bool {
  every j in 0..posts.size {
    every i in 0..j { posts[i].downstream < posts[j].downstream }
  }
}

// `peak` came after `seen`, and the water there hasn't been higher since.
pub spec fn may_replace(peak: Turn, seen: Turn) -> Bool {
  peak.top.at > seen.top.at and not peak.is_topped
}

// `target` has had no peak since this one was seen, and it isn't yet a day overdue there.
spec fn is_awaited(posts: [Post], source: Int, peak: Turn, target: Int, now: Moment) -> Bool {
  require 0 <= source <= target < posts.size

  not is_long_past(posts, source, peak, target, now)
    and every it in posts[target].peaks { it.top.at <= peak.top.at }
}

// Each peak on the way came before this one was seen, or over a day after its end was due, or once
// a later peak was due.
spec fn was_missed_on_the_way(posts: [Post], source: Int, peak: Turn, target: Int) -> Bool {
  require 0 <= source <= target < posts.size

  every between in source + 1..target {
    travel = travel_between(posts, source, between)
    every it in posts[between].peaks {
      it.top.at <= peak.top.at
        or it.top.at > peak.held_until + travel + 24h
        or any later in posts[source].peaks {
          later.top.at > peak.top.at and it.top.at >= later.top.at + travel
        }
    }
  }
}

spec fn has_two_peaks_on_the_way(posts: [Post], source: Int, since: Moment, target: Int) -> Bool {
  require 0 <= source <= target < posts.size

  any i in source + 1..target {
    any j in source + 1..target {
      any a in posts[i].peaks {
        any b in posts[j].peaks { a.top.at > since and b.top.at > since and (i != j or a != b) }
      }
    }
  }
}

// While a gauge is warned of a peak, so is each one further down. Only a later peak below that
// gauge can make it otherwise, and nothing that was read there or above it can.
pub proof fn a_warning_goes_on_down(posts: [Post], middle: Size, target: Size, now: Moment) {
  require middle < target < posts.size and go_downstream(posts)

  claim every kept in project(posts, middle, now) {
    (any it in project(posts, target, now) { it.source == kept.source and it.peak == kept.peak })
      or any lower in middle + 1..=target {
        any own in posts[lower].peaks { own.top.at > kept.peak.top.at }
      }
  }
}

// Following a warning from each peak to the one that ended it leads to one that hasn't ended.
proof fn has_last_warning(posts: [Post], source: Size, seen: Turn, target: Size) {
  require source <= target < posts.size and posts[source].peaks.has(seen) and go_downstream(posts)

  claim any nearer in source..=target {
    any peak in posts[nearer].peaks {
      (if nearer == source { peak == seen } else { may_replace(peak, seen) })
        and not is_ended(posts, nearer, peak, target)
    }
  }

  decreases target - source

  prove every between in source + 1..=target {
    every lower in posts[between].peaks {
      if shows_it_has_passed(lower, trip_to(posts, source, seen, between)) {
        any nearer in source + 1..=target {
          any peak in posts[nearer].peaks {
            may_replace(peak, seen) and not is_ended(posts, nearer, peak, target)
          }
        }
      }
    }
  } by {
    has_last_warning(posts, between, lower, target)
  }
}
