// The quantities that the server and the page both work with. A form shows the message that follows
// each `where`.

pub type Metres = Decimal(2)

// A height on a painted gauge. One in a tidal reach can be below zero.
pub type Level = Metres where -10 <= it <= 200, "Enter metres between -10 and 200, such as 19.45."

// Writes the size of a difference between two levels, as "35 cm" or "1.20 m".
pub fn gap_text(difference: Metres) -> Text {
  gap = difference.abs()
  if gap < 1.00 { "{gap.units} cm" } else { "{gap} m" }
}

// A level, and when it was seen on the gauge.
pub data Observation { at: Moment, level: Level }

// How many hours a reading lasts before its gauge is overdue.
pub type FreshHours = Int where 1 <= it <= 48, "Enter a whole number of hours from 1 to 48."

pub type Hours = Decimal(1)

// The usual travel time of a peak from one gauge to the next.
pub type TravelHours = Hours where 0.1 <= it <= 240, "Enter hours from 0.1 to 240, such as 7.5."

const tenth_of_an_hour = 6m

pub fn travel_time(hours: Hours) -> Duration { tenth_of_an_hour * hours.units }

pub fn in_hours(time: Duration) -> Hours { Hours.units(time / tenth_of_an_hour) }

// Writes "1 hour", "8 hours" or "7.5 hours".
pub fn hours_text(hours: Hours) -> Text {
  if hours.units % 10 == 0 {
    (hours.units / 10).with_noun("hour", "hours")
  } else {
    "{hours} hours"
  }
}

expect [1h, 8h, 450m].map(time => hours_text(in_hours(time))) == ["1 hour", "8 hours", "7.5 hours"]
