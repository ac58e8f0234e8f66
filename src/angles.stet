// Angles, which are in degrees wherever a user sees them.

pub const max_joints = 8

// An exact angle, so that counting a range's cells never depends on how a float rounds.
pub type Degrees = Decimal(6)

// An angle that a user gives. The bound keeps sums of them exact, even as floats.
pub type Angle = Degrees
  where -1_000_000 <= it <= 1_000_000, "must be from -1000000 to 1000000 degrees"
