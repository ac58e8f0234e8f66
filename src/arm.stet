// An arm's description: a chain of turning joints, in standard Denavit-Hartenberg form.
import json { Json }
import ./angles { Angle, max_joints }
import ./chain

// The bound keeps every determinant finite.
pub type Distance = F64 where it.abs() <= 1e9, "must be from -1e9 to 1e9"

// A joint, and the link that it turns.
pub data Joint {
  length: Distance,         // from this joint's axis to the next one's, or to the hand
  offset: Distance = 0.0,   // along this joint's axis
  twist: Angle = 0,         // from this joint's axis to the next one's, about the link
  angle_offset: Angle = 0,  // the link's angle when the joint reads 0
  min: Angle,
  max: Angle,
} where min < max, "min must be below max"

pub Joint is Json

fn Joint.is_parallel_to_next(self) -> Bool { @twist % 180 == 0 }

pub type Joints = List<Joint> where 2 <= it.size <= max_joints, "must list 2 to 8 joints"

pub data Arm { joints: Joints }

pub Arm is Json

// A name that's misspelled is refused, since skipping it would describe some other arm.
pub fn parse(description: [u8]) -> Arm {
  json.decode_strict<Arm>(description, accepts_non_finite: false)
}

// Whether all the axes are parallel, so that the hand never leaves one plane. The last twist
// only turns the hand.
pub fn Arm.is_planar(self) -> Bool {
  @joints[..@joints.size - 1].all(joint => joint.is_parallel_to_next())
}

// Which of the hand's motions count.
pub type Motion = moving | moving_and_turning

// How many directions the hand ought to be able to move and turn in.
pub fn Arm.direction_count(self, motion: Motion) -> Int {
  match motion {
    :moving => if @is_planar() { 2 } else { 3 }
    :moving_and_turning => if @is_planar() { 3 } else { 6 }
  }
}

// Whether the Jacobian is square. If it isn't, the determinant is never negative.
pub fn Arm.has_signed_determinant(self, motion: Motion) -> Bool {
  @joints.size == @direction_count(motion)
}

// A length to the power that a determinant's units have, so that a threshold which is a fraction of
// it marks the same cells whether the arm is measured in meters or millimeters.
// Turning is measured in radians, so it adds nothing to that power.
pub fn Arm.determinant_scale(self, motion: Motion) -> F64 {
  @reach(motion).powi(min(@joints.size, @direction_count(:moving)))
}

fn Arm.reach(self, motion: Motion) -> F64 { chain.reach(@chain(motion)) }

// The links that the determinant depends on. If turning counts, they end at the last joint's axis.
pub fn Arm.chain(self, motion: Motion) -> List<Joint> {
  last = @joints.size - 1
  var links = copy @joints[..last]

  // The last twist only turns the hand. A right angle makes the last link end its run, at the hand.
  if motion is :moving { links.push(Joint { ..@joints[last], twist: 90 }) }
  links
}
