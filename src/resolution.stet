// How large an arm's determinants are.
import ./arm { Arm, Motion }
import ./reach

// A length to the power that a determinant's units have, so that a threshold which is a fraction of
// it marks the same cells whether the arm is measured in meters or millimeters.
// Turning is measured in radians, so it adds nothing to that power.
pub fn determinant_scale(arm: Arm, motion: Motion) -> F64 {
  reach.measure(arm, motion).powi(min(arm.joints.size, arm.direction_count(:moving)))
}
