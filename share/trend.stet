// Whether the water at a gauge is rising or falling.
import ./condition { Status }
import ./units { Metres }

pub type Direction = rising | steady | falling

// How much higher a gauge's newest reading is than an earlier one, which was observed at `since`.
pub data Trend { change: Metres, since: Moment }

const least_change: Metres = 0.03

pub fn Trend.direction(self) -> Direction {
  claim (result is :rising) == (@change.units >= 3)
  claim (result is :falling) == (@change.units <= -3)

  if @change >= least_change { return :rising }
  if @change <= -least_change { :falling } else { :steady }
}

// Old news that the water was falling or steady would make an unknown gauge look safe.
pub fn Trend.may_be_given(self, status: Status, now: Moment) -> Bool {
  claim result != (status.condition(now) is :unknown and @change < 0.03)

  status.condition(now) is not :unknown or @direction() is :rising
}
