// Weights are whole kilograms and arms are whole millimeters, so that a load exactly on a limit is
// never misjudged by rounding. The ranges are beyond any aircraft, and keep every moment small
// enough to be exact in an F64.

pub const max_kg = 1_000_000
pub const max_mm = 1_000_000

pub type Kg = Int where 0 <= it <= max_kg

// The weight of something that's really there.
pub type Weight = Int where 1 <= it <= max_kg

// A distance aft of the aircraft's datum. It's negative ahead of the datum.
pub type Arm = Int where -max_mm <= it <= max_mm

// A weight times its arm, in kilogram millimeters.
pub type KgMm = Int where -max_kg * max_mm <= it <= max_kg * max_mm
