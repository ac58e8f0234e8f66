// The command line, and what it means for a given arm.
import cli
import ./angles { Angle, Degrees }
import ./arm { Arm, Motion }
import ./grid { Grid, Holds, Step }
import ./lattice { Count }
import ./picture { View }
import ./resolution { Threshold, default_threshold }

// Finds the poses at which a robot arm's hand loses a direction of motion.
pub data Options {
  arm: cli.File,          // the arm's description, in JSON
  step: Text,             // a cell's size in degrees, or one for each joint, as in 360,2,2
  orientation: Bool,      // count the hand's turning too, and not just its position
  hold: List<Text>,       // keep these joints at these angles, as in 1=0,5=-45.5
  threshold: Threshold?,  // mark smaller determinants (default: a thousandth of the arm's scale)
  tasks: TaskCount?,      // how many tasks sweep at once (default: one for each core)
  picture: (Int, Int)?,   // the joints to draw across and up (default: two swept ones, such as 2 3)
  brief: Bool,            // describe each region without listing its cells
  min_cells: Count = 1,   // leave out each region that has fewer than N cells
}

pub Options is cli.Cli {
  arm as "ARM"
  step as "-s --step DEGREES"
  hold as "--hold JOINT=DEGREES,..."
  threshold as "-t --threshold X"
  tasks as "-j --tasks N"
  picture as "-p --picture ACROSS UP"
  brief as "-b --brief"
  min_cells as "--min-cells N"
}

pub type TaskCount = Int where it >= 1

// An option that doesn't suit the arm.
pub table Misuse | message: LogLine {
  bad_step       | "--step takes degrees above 0 and up to 1000000, with at most 6 decimal places"
  step_count     | "--step takes one size, or one for each joint"
  too_many_cells | "that's too many cells to count, so use a larger --step"
  too_few_joints | "--orientation needs an arm with at least 6 joints, or 3 if it's planar"
  bad_hold       | "--hold takes JOINT=DEGREES, with commas between, as in 1=0,5=-45.5"
  bad_held_joint | "--hold takes joints of the arm, counted from 1"
  held_twice     | "--hold names a joint twice"
  bad_held_angle | "--hold takes degrees within the joint's limits, with at most 6 decimal places"
  too_many_holds | "--hold has to leave at least two joints to sweep"
  no_reach       | "the arm has no reach to set a threshold by, so give a --threshold"
  bad_view       | "--picture takes two different joints of the arm, counted from 1"
  held_view      | "--picture takes joints that are swept, and --hold names one of them"
}

pub fn Options.motion_for(self, arm: Arm) -> Motion {
  claim fails == (@orientation and arm.joints.size < if arm.is_planar() { 3 } else { 6 })
  claim if succeeds { (result is :moving_and_turning) == @orientation }

  if not @orientation { return :moving }
  if arm.joints.size < arm.direction_count(:moving_and_turning) { fail Misuse.too_few_joints }
  :moving_and_turning
}

pub fn Options.holds_for(self, arm: Arm) -> Holds {
  claim if succeeds {
    grid.are_within_limits(result, arm) and result.size <= arm.joints.size - 2
  }

  claim if @hold.is_empty() { succeeds and result.size == 0 }

  var holds: Holds = Map()
  for list in @hold {
    for text in list.split(',') {
      (joint, angle) = read_hold(text, arm)
      if holds.has(joint) { fail Misuse.held_twice }
      holds[joint] = angle
    }
  }

  if arm.joints.size - holds.size < 2 { fail Misuse.too_many_holds }
  holds
}

// Reads JOINT=DEGREES, and returns the joint counted from 0.
fn read_hold(text: Str, arm: Arm) -> (Int, Angle) {
  (joint_text, some(angle_text)) = text.cut('=') else fail Misuse.bad_hold
  number = joint_text.trim().to_int() else fail Misuse.bad_held_joint
  if not (1 <= number <= arm.joints.size) { fail Misuse.bad_held_joint }

  joint = arm.joints[number - 1]
  degrees = Degrees.read(angle_text.trim()) else fail Misuse.bad_held_angle
  if not (joint.min <= degrees <= joint.max) { fail Misuse.bad_held_angle }
  (number - 1, Angle(degrees))
}

pub fn Options.grid_for(self, arm: Arm, holds: Holds) -> Grid {
  claim if succeeds { result.has_limits_of(arm, holds) }

  var steps = List<Step>()
  for text in @step.split(',') {
    degrees = Degrees.read(text.trim()) else fail Misuse.bad_step
    steps.push(Step.of(degrees) else fail Misuse.bad_step)
  }

  if steps.size == 1 { steps = List.filled(arm.joints.size, steps[0]) }
  if steps.size != arm.joints.size { fail Misuse.step_count }
  Grid.of(arm, steps, holds) else fail Misuse.too_many_cells
}

pub fn Options.threshold_for(self, arm: Arm, motion: Motion) -> Threshold {
  @threshold else default_threshold(arm, motion) else fail Misuse.no_reach
}

// Turning the first joint turns the whole arm, which never changes the determinant. So by default
// the picture leaves it out if it can.
pub fn Options.view_for(self, arm: Arm, holds: Holds) -> View {
  claim if succeeds { not holds.has(result.across) and not holds.has(result.up) }

  count = arm.joints.size
  var swept = List.filled_by(count, at => at + 1).filter(number => not holds.has(number - 1))
  if swept.size > 2 { swept.retain(number => number != 1) }

  (across, up) = @picture else (swept[0], swept[1])
  if across == up or not (1 <= across <= count and 1 <= up <= count) { fail Misuse.bad_view }
  if holds.has(across - 1) or holds.has(up - 1) { fail Misuse.held_view }
  View { across: across - 1, up: up - 1 }
}
