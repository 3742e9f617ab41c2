// Times in words.
import time
import ../../share/river_time

// Writes "40 min", "3 h 20 min", "14 h" or "3 days", leaving off what's too fine to matter.
pub fn span_text(span: Duration) -> Text {
  (hours, minutes) = (span / 1h, span / 1m % 60)
  if hours >= 48 { return "{hours / 24} days" }
  if hours >= 10 { return "{(span + 30m) / 1h} h" }
  if hours == 0 { return "{minutes} min" }
  if minutes == 0 { "{hours} h" } else { "{hours} h {minutes} min" }
}

pub fn ago_text(at: Moment, now: Moment) -> Text {
  if now - at < 1m { "just now" } else { "{span_text(now - at)} ago" }
}

pub fn due_text(at: Moment, now: Moment) -> Text {
  if at - now >= 1m { "in {span_text(at - now)}" } else { ago_text(at, now) }
}

// Writes "today at 21:00", "tomorrow at 05:30" or "4 Mar at 09:00", by the river's calendar.
pub fn when_text(at: Moment, now: Moment) -> Text {
  day = match time.days_between(river_time.date(now), river_time.date(at)) {
    -1 => "yesterday"
    0 => "today"
    1 => "tomorrow"
    else => river_time.day_text(at)
  }

  "{day} at {river_time.clock_text(at)}"
}

expect [40m, 3h, 200m, 14h + 50m, 47h, 71h].map(span_text)
  == ["40 min", "3 h", "3 h 20 min", "15 h", "47 h", "2 days"]
