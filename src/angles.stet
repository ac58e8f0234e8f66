// Angles, which are in degrees wherever a user sees them.
import math { tau }

pub const max_joints = 8

// An exact angle, so that counting a range's cells never depends on how a float rounds.
pub type Degrees = Decimal(6)

pub const units_per_degree = F64(Degrees(1).units)

// An angle that a user gives. The bound keeps sums of them exact, even as floats.
pub type Angle = Degrees
  where -1_000_000 <= it <= 1_000_000, "must be from -1000000 to 1000000 degrees"

// Splits an angle into whole half turns and the rest, which is from -90 up to 90 degrees.
pub fn half_turns(angle: Angle) -> (Int, Degrees) {
  count = (angle + 90).units.floor_div(Degrees(180).units)
  (count, angle - Degrees(180) * count)
}

// The sine is exactly 0 at a multiple of 180 degrees, and has all its digits near one.
pub fn sin_cos(angle: Angle) -> (F64, F64) {
  (count, rest) = half_turns(angle)
  radians = F64(rest).to_radians()
  if count % 2 == 0 { (radians.sin(), radians.cos()) } else { (-radians.sin(), -radians.cos()) }
}

// An angle in degrees for each joint. The places past an arm's last joint aren't used.
pub data Configuration { degrees: [F64; max_joints] }

pub Configuration is vector

pub fn Configuration.filled_by(joint_count: Int, degrees_at: fn(Int) -> F64) -> Configuration {
  require 0 <= joint_count <= max_joints

  claim every joint in 0..joint_count { identical(result.degrees[joint], degrees_at(joint)) }
  claim every joint in joint_count..max_joints { identical(result.degrees[joint], 0.0) }

  var degrees = [0.0; max_joints]
  for joint in 0..joint_count { degrees[joint] = degrees_at(joint) }
  Configuration { degrees }
}

pub fn Configuration.of<T>(items: [T], degrees_of: fn(T) -> F64) -> Configuration {
  Configuration.filled_by(items.size, joint => degrees_of(items[joint]))
}

// Unlike `==`, this tells 0 from -0.
pub fn Configuration.is_identical(self, other: Configuration) -> Bool {
  every joint, angle in @degrees { angle.bits() == other.degrees[joint].bits() }
}

pub fn Configuration.radians(self) -> [F64; max_joints] {
  claim every joint in 0..max_joints { identical(result[joint], radians_of(@degrees[joint])) }

  var angles = @degrees
  for edit angle in angles { angle = radians_of(angle) }
  angles
}

// Takes an angle as the nearest Degrees, and drops its whole turns. Both steps are exact, so a huge
// angle's sine is as accurate as a small one's.
fn radians_of(degrees: F64) -> F64 {
  turn = 360.0 * units_per_degree
  units = (degrees * units_per_degree).round_half_even()

  // Dividing by `turn` here took 8% of a two-joint sweep. The product only has to give a whole
  // number of turns that's near the angle, so its rounding costs no accuracy.
  whole_turns = (units * (1.0 / turn)).round_half_even()
  (units - whole_turns * turn) * (tau / turn)
}

// Multiplies joint by joint.
pub fn Configuration.times(self, other: Configuration) -> Configuration {
  claim every joint in 0..max_joints {
    identical(result.degrees[joint], @degrees[joint] * other.degrees[joint])
  }

  Configuration.filled_by(max_joints, joint => @degrees[joint] * other.degrees[joint])
}

pub fn Configuration.at_most(self, limit: Configuration) -> Configuration {
  claim every joint in 0..max_joints {
    identical(result.degrees[joint], min(@degrees[joint], limit.degrees[joint]))
  }

  Configuration.filled_by(max_joints, joint => min(@degrees[joint], limit.degrees[joint]))
}
