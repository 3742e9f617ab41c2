// Times in words.

// Writes "40 min", "3 h 20 min", "14 h" or "3 days", leaving off what's too fine to matter.
pub fn span_text(span: Duration) -> Text {
  (hours, minutes) = (span / 1h, span / 1m % 60)
  if hours >= 48 { return "{hours / 24} days" }
  if hours == 0 { return "{minutes} min" }
  if hours >= 10 or minutes == 0 { "{hours} h" } else { "{hours} h {minutes} min" }
}

pub fn ago_text(at: Moment, now: Moment) -> Text {
  if now - at < 1m { "just now" } else { "{span_text(now - at)} ago" }
}

expect [40m, 3h, 200m, 14h + 50m, 47h, 71h].map(span_text)
  == ["40 min", "3 h", "3 h 20 min", "14 h", "47 h", "2 days"]
