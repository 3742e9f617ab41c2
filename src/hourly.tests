// Readings by the hour, for tests that need no server.
import ../share/units { Metres, Observation }

pub fn hour(number: Int) -> Moment { Moment.from_seconds(1_800_000_000) + 1h * number }

// Each reading is given as its hour and its level in centimetres.
pub fn readings_of(levels: [(Int, Int)]) -> List<Observation> {
  levels.map(((number, cm)) => Observation { at: hour(number), level: Metres.units(cm) })
}
