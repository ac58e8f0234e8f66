// The command line, and what it means for a given arm.
import cli
import ./angles { Degrees }
import ./arm { Arm, Motion }
import ./grid { Grid, Step }
import ./picture { View }
import ./verdict { Threshold }

// Finds the poses at which a robot arm's hand loses a direction of motion.
pub data Options {
  arm: cli.File,          // the arm's description, in JSON
  step: Text,             // a cell's size in degrees, or one for each joint, as in 360,2,2
  orientation: Bool,      // count the hand's turning too, and not just its position
  threshold: Threshold?,  // mark smaller determinants (default: a thousandth of the arm's scale)
  tasks: TaskCount?,      // how many tasks sweep at once (default: one for each core)
  picture: (Int, Int)?,   // the joints to draw across and up (default: 2 3, or 1 2 for two joints)
  brief: Bool,            // describe each region without listing its cells
}

pub Options is cli.Cli {
  arm as "ARM"
  step as "-s --step DEGREES"
  threshold as "-t --threshold X"
  tasks as "-j --tasks N"
  picture as "-p --picture ACROSS UP"
  brief as "-b --brief"
}

pub type TaskCount = Int where it >= 1

// An option that doesn't suit the arm.
pub table Misuse | message: LogLine {
  bad_step       | "--step takes degrees above 0 and up to 1000000, with at most 6 decimal places"
  step_count     | "--step takes one size, or one for each joint"
  too_many_cells | "that's too many cells to count, so use a larger --step"
  too_few_joints | "--orientation needs an arm with at least 6 joints, or 3 if it's planar"
  no_reach       | "the arm has no reach to set a threshold by, so give a --threshold"
  bad_view       | "--picture takes two different joints of the arm, counted from 1"
}

pub fn Options.motion_for(self, arm: Arm) -> Motion {
  claim fails == (@orientation and arm.joints.size < if arm.is_planar() { 3 } else { 6 })
  claim if succeeds { (result is :moving_and_turning) == @orientation }

  if not @orientation { return :moving }
  if arm.joints.size < arm.direction_count(:moving_and_turning) { fail Misuse.too_few_joints }
  :moving_and_turning
}

pub fn Options.grid_for(self, arm: Arm) -> Grid {
  claim if succeeds { result.has_limits_of(arm, Map()) }

  var steps = List<Step>()
  for text in @step.split(',') {
    degrees = Degrees.read(text.trim()) else fail Misuse.bad_step
    steps.push(Step.of(degrees) else fail Misuse.bad_step)
  }

  if steps.size == 1 { steps = List.filled(arm.joints.size, steps[0]) }
  if steps.size != arm.joints.size { fail Misuse.step_count }
  Grid.of(arm, steps) else fail Misuse.too_many_cells
}

pub fn Options.threshold_for(self, arm: Arm, motion: Motion) -> Threshold {
  @threshold else Threshold.of(arm.determinant_scale(motion) / 1000.0) else fail Misuse.no_reach
}

// Turning the first joint turns the whole arm, which never changes the determinant. So by default
// the picture leaves it out if it can.
pub fn Options.view_for(self, arm: Arm) -> View {
  count = arm.joints.size
  (across, up) = @picture else if count > 2 { (2, 3) } else { (1, 2) }
  if across == up or not (1 <= across <= count and 1 <= up <= count) { fail Misuse.bad_view }
  View { across: across - 1, up: up - 1 }
}
