// The quantities that the server and the page both work with. A form shows the message that follows
// each `where`.

pub type Metres = Decimal(2)

// A height on a painted gauge. One in a tidal reach can be below zero.
pub type Level = Metres where -10 <= it <= 200, "Enter metres between -10 and 200, such as 19.45."

// How many hours a reading lasts before its gauge is overdue.
pub type FreshHours = Int where 1 <= it <= 48, "Enter a whole number of hours from 1 to 48."
