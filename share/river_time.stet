// Times as a clock by the river shows them, wherever the reader or the server is.
import time

// Bangladesh has no summer time.
const utc_offset = 6h

pub fn date(at: Moment) -> time.Date { time.date(at + utc_offset) }

pub fn moment(day: time.Date, clock: time.TimeOfDay) -> Moment { day.at(clock) - utc_offset }

pub fn start_of(day: time.Date) -> Moment { day.start_of_day() - utc_offset }

// Writes "15:04".
pub fn clock_text(at: Moment) -> Text {
  clock = time.time_of_day(at + utc_offset)
  "{clock.hour.zero_pad(2)}:{clock.minute.zero_pad(2)}"
}

// Writes "1 Mar".
pub fn day_text(at: Moment) -> Text {
  day = date(at)
  "{day.day} {time.month_names[day.month - 1].first_bytes(3)}"
}

// Writes "1 Mar, 15:04".
pub fn full_text(at: Moment) -> Text { "{day_text(at)}, {clock_text(at)}" }

test "the river's day begins six hours before UTC's" {
  at = time.parse("2027-02-28T18:05:00Z") else never
  expect full_text(at) == "1 Mar, 00:05"
  expect moment(date(at), time.TimeOfDay.of(0, 5, 0) else never) == at
}
