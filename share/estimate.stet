// How high a peak should be at a gauge that's waiting for it.
import ./units { Level, Metres }

pub type Basis = past_floods | danger_marks

// The height isn't a Level, since it can be beyond any that a gauge could show.
pub data Estimate { height: Metres, basis: Basis }

const serious_within: Metres = 0.50

pub fn Estimate.is_serious(self, danger_mark: Level) -> Bool {
  @height >= danger_mark - serious_within
}
