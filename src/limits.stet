// What the operator chooses. Lengths are millimetres, and angles are degrees.
import ./numbers { Decimals, Limit }
import ./paths

pub type Length = F64 where 0.0 <= it <= 1000.0, "must be from 0 to 1000"
pub type Lead = F64 where 0.1 <= it <= 1000.0, "must be from 0.1 to 1000"
pub type Slope = F64 where 1.0 <= it <= 90.0, "must be from 1 to 90"
pub type Turn = F64 where 1.0 <= it <= 180.0, "must be from 1 to 180"
pub type Tolerance = F64 where 0.001 <= it <= 1.0, "must be from 0.001 to 1"

// The limit where the gap between the cutter and a finished slot is this width or less.
pub data Ribs { feed: Limit, width: Length }

pub data Limits {
  cutter: Length,
  edge_feed: Limit,
  plunge_feed: Limit,
  plunge_angle: Slope,
  corner_feed: Limit,
  turn_angle: Turn,
  turn_span: Length,
  lead: Lead,
  tolerance: Tolerance,
  through_feed: Limit? = none,
  ribs: Ribs? = none,
  decimals: Decimals? = none,
}

// How far every zone, face and rib band is widened.
pub fn Limits.margin(self) -> F64 { @tolerance + paths.chord_error }

pub fn Limits.needs_bottom(self) -> Bool { @through_feed is not none or @ribs is not none }
