// How finely determinants are told apart. Rounding leaves one only near its exact value, so detail
// that's finer than the resolution doesn't count. The resolution and the default threshold are both
// fractions of the determinant's scale, so they mark the same cells in meters or in millimeters.
//
// space.stet states these rules again for the proofs, and mustn't call the functions here.
import ./arm { Arm, Motion }
import ./reach

// A user's 0 is refused, since no magnitude is below it.
pub type Threshold = F64 where it > 0.0 and it.is_finite(), "must be above 0"

// Magnitudes that differ by no more than this count as equal.
pub type Resolution = F64 where it >= 0.0 and it.is_finite()

// The reach, to the power that a determinant's units have. Turning is measured in radians, so it
// adds nothing to that power.
pub fn determinant_scale(arm: Arm, motion: Motion) -> F64 {
  reach.measure(arm, motion).powi(min(arm.joints.size, arm.direction_count(:moving)))
}

// Returns none if the arm has no reach.
pub fn default_threshold(arm: Arm, motion: Motion) -> Threshold? {
  Threshold.of(determinant_scale(arm, motion) / 1000.0)
}

// A trillionth of the scale. Rounding moves a determinant by about a thousandth of that.
pub fn resolution_of(arm: Arm, motion: Motion) -> Resolution {
  claim identical(result, determinant_scale(arm, motion) * 1e-12)

  determinant_scale(arm, motion) * 1e-12
}

// A determinant that's within the resolution of 0 is 0.
pub fn zero_if_unresolved(determinant: F64, resolution: Resolution) -> F64 {
  if determinant.abs() <= resolution { 0.0 } else { determinant }
}

// A magnitude that's within the resolution of the threshold equals it. But 0 is below every
// threshold, even one that's finer than the resolution.
pub fn is_below_threshold(magnitude: F64, threshold: Threshold, resolution: Resolution) -> Bool {
  magnitude == 0.0 or magnitude < threshold - resolution
}

// A magnitude that's within the resolution of the smallest ties with it. Of the corners or cells
// that tie, the report names the first, which needn't have the very smallest.
pub fn ties_with_smallest(magnitude: F64, smallest: F64, resolution: Resolution) -> Bool {
  magnitude <= smallest + resolution
}
