// What a gauge's latest reading says about the river now. No condition is called safe, since a
// level below the danger mark can still be rising.
import ./units { FreshHours, Level, Metres, Observation, gap_text }

pub table Condition | label: Str {
  unknown           | "Unknown"
  below             | "Below danger"
  near              | "Near danger"
  above             | "Above danger"
}

const near_danger: Metres = 0.50

// All that a gauge's condition depends on, apart from the time.
pub data Status { danger_mark: Level, fresh_hours: FreshHours, latest: Observation? }

pub fn Status.overdue_at(self) -> Moment? { (try @latest).at + 1h * @fresh_hours }

pub fn Status.condition(self, now: Moment) -> Condition {
  // An overdue gauge is unknown, and so is one that has never been read. No other is.
  claim (result is :unknown)
    == (@latest is not some(_)
      or (@latest is some(last) and (now - last.at).micros() >= @fresh_hours * 3_600_000_000))

  // A gauge that was last seen at or over its danger mark never looks as if it's under it.
  claim if @latest is some(last) and last.level >= @danger_mark { result is :above | :unknown }

  // Nor is an alarm raised for one that's under it.
  claim if result is :above { @latest is some(last) and last.level >= @danger_mark }

  // A fresh level is only called below danger if it's over 50 cm under the mark.
  claim if result is not :unknown and @latest is some(last) {
    (result is :below) == (@danger_mark - last.level > 0.50)
  }

  latest = @latest else return :unknown
  if now - latest.at >= 1h * @fresh_hours { return :unknown }
  condition_of(latest.level, @danger_mark)
}

// An unknown gauge's summary leaves out a low level or estimate, which would read as reassurance.
pub fn Status.may_give(self, level: Metres, now: Moment) -> Bool {
  claim result != (@condition(now) is :unknown and level < @danger_mark)

  @condition(now) is not :unknown or level >= @danger_mark
}

// The condition at the time that a level was read.
pub fn condition_of(level: Level, danger_mark: Level) -> Condition {
  if level >= danger_mark { return :above }
  if danger_mark - level <= near_danger { :near } else { :below }
}

// Writes "35 cm above the danger mark" or "1.20 m below the danger mark".
pub fn margin_text(level: Metres, danger_mark: Level) -> Text {
  if level == danger_mark { return "at the danger mark" }
  side = if level > danger_mark { "above" } else { "below" }
  "{gap_text(level - danger_mark)} {side} the danger mark"
}
