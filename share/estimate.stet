// How high a peak should be at a gauge that's waiting for it.
import ./units { Metres }

pub type Basis = past_floods | danger_marks

// The height isn't a Level, since it can be beyond any that a gauge could show.
pub data Estimate { height: Metres, basis: Basis }
