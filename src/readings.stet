// Reporting a water level, and withdrawing one that was wrong.
import calls { Seen }
import server/backend { Now, Tx, User }
import ../share/river_time
import ../share/units { Level, Metres, Observation }
import ./access
import ./roles { Role }
import ./state { Gauge, Reading, State }

// An older date is more likely a slip than a late report.
const oldest_report = 24h * 7

// A river seldom moves this far between readings, and a wrong digit often does.
const large_change: Metres = 1.00

// The same for a gauge's first reading, which can only be compared with its danger mark.
const far_from_mark: Metres = 10.00

// With no `observed_at`, the gauge has just been read. `is_checked` says that the person has been
// asked about a surprising level, and stands by it.
export mutation report(
  user: User,
  edit db: State,
  edit tx: Tx,
  gauge_id: Text,
  level: Level,
  observed_at: Moment?,
  is_checked: Bool,
) {
  spec seen_at = observed_at else (old tx).now
  spec minute = seen_at.round_down(1m)

  // What's saved is the level that was sent, under the time that it was observed.
  claim if succeeds {
    db.has_reading(gauge_id, Observation { at: minute, level })
      and db.readings.differs_only_at(old db.readings, (gauge_id, minute))
  }

  // The rules would all hold if every reading were refused, so this says when one has to be taken.
  claim if old db.gauges.row(gauge_id) is some(listed)
      and (listed.volunteers.has(user.id) or user.role >= Role.officer.rank())
      and 0s <= tx.now - seen_at <= 24h * 7
      and (old db).readings.row((gauge_id, minute)) is none
      and is_checked {
    succeeds
  }

  gauge = access.gauge_to_report(db, user, gauge_id)
  at = time_of_reading(observed_at, tx.now)
  if db.readings.get((gauge_id, at)) is some(saved) {
    if saved.level == level { return }
    fail calls.invalid(
      "{gauge.name} already has a reading of {saved.level} m for {river_time.full_text(at)}. If that's wrong, it has to be withdrawn first."
    )
  }

  if not is_checked and surprise(db, gauge_id, gauge, Observation { at, level }) is some(reason) {
    fail calls.invalid(reason).with_code("surprising_level")
  }

  db.readings.insert((gauge_id, at), Reading { level, reporter_id: user.id })
}

fn time_of_reading(observed_at: Moment?, now: Now) -> Moment {
  claim if succeeds { result <= now }

  at = observed_at else now
  if at > now {
    fail calls.invalid(
      "That time hasn't come yet. It's now {river_time.full_text(now)} in Bangladesh."
    )
  }

  if now - at > oldest_report {
    fail calls.invalid("That's over a week ago. Check the date.")
  }

  at.round_down(1m)
}

// Returns why a level looks like a slip, if it does. One slip can make a peak that never was.
fn surprise(db: State, gauge_id: Str, gauge: Gauge, new: Observation) -> Text? {
  others = db.observations(gauge_id, since: new.at)
  if others.min_by(other => (other.at - new.at).abs()) is some(nearest) {
    change = (new.level - nearest.level).abs()
    if change <= large_change { return none }
    return "That's {change} m from the {nearest.level} m that was read on {river_time.full_text(nearest.at)}."
  }

  gap = (new.level - gauge.danger_mark).abs()
  if gap > far_from_mark {
    "That's {gap} m from the danger mark of {gauge.danger_mark} m."
  } else {
    none
  }
}

export mutation withdraw(user: User, edit db: State, gauge_id: Text, seen: Seen<Observation>) {
  claim if succeeds {
    db.readings.row((gauge_id, seen.value.at)) is none
      and db.readings.differs_only_at(old db.readings, (gauge_id, seen.value.at))
  }

  at = seen.value.at
  reading = access.reading_to_withdraw(db, user, gauge_id, at) else return
  seen.check_unchanged(Observation { at, level: reading.level })
  db.readings.remove((gauge_id, at))
}
