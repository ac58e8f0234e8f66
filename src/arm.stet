// An arm's description: a chain of turning joints, in standard Denavit-Hartenberg form.
import json { Json }
import ./angles { Angle, max_joints }

// The bound keeps every determinant finite.
pub type Distance = F64 where it.abs() <= 1e9, "must be from -1e9 to 1e9"

// A joint, and the link that it turns.
pub data Joint {
  length: Distance,         // from this joint's axis to the next one's, or to the hand
  offset: Distance = 0.0,   // along this joint's axis
  twist: Angle = 0,         // from this joint's axis to the next one's, about the link
  angle_offset: Angle = 0,  // the link's angle when the joint reads 0
  min: Angle,
  max: Angle,
} where min < max, "min must be below max"

pub Joint is Json

fn Joint.is_parallel_to_next(self) -> Bool { @twist % 180 == 0 }

// Two axes count as parallel up to the first of these many degrees, and not at all from the second.
const slight_tilt = 10.0
const bend = 30.0

// How fully this joint's axis and the next count as parallel when the arm is measured, from 0 to 1.
pub fn Joint.parallelism(self) -> F64 {
  tilt = F64(angles.half_turns(@twist).1).abs()
  ((bend - tilt) / (bend - slight_tilt)).clamp(0.0, 1.0)
}

pub type Joints = List<Joint> where 2 <= it.size <= max_joints, "must list 2 to 8 joints"

pub data Arm { joints: Joints }

pub Arm is Json

// A name that's misspelled is refused, since skipping it would describe some other arm.
pub fn parse(description: [u8]) -> Arm {
  json.decode_strict<Arm>(description, accepts_non_finite: false)
}

// The last joint's link is the tool, which ends at the hand. Each of the others ends at an axis.
pub fn Arm.joints_before_tool(self) -> [Joint] { @joints[..@joints.size - 1] }

// Whether all the axes are parallel, so that the hand never leaves one plane. The last twist
// only turns the hand.
pub fn Arm.is_planar(self) -> Bool {
  @joints_before_tool().all(joint => joint.is_parallel_to_next())
}

// Which of the hand's motions count.
pub type Motion = moving | moving_and_turning

// How many directions the hand ought to be able to move and turn in.
pub fn Arm.direction_count(self, motion: Motion) -> Int {
  match motion {
    :moving => if @is_planar() { 2 } else { 3 }
    :moving_and_turning => if @is_planar() { 3 } else { 6 }
  }
}

// Whether the Jacobian is square. If it isn't, the determinant is never negative.
pub fn Arm.has_signed_determinant(self, motion: Motion) -> Bool {
  @joints.size == @direction_count(motion)
}
