// How large a determinant is, and how exact.
import ./angles { Angle }
import ./arm { Joint }
import ./calibration { TiltChoice }
import ./grid { Grid, Step }
import ./kinematics { Kinematics }
import ./samples { Bearing }
import ./slices { Slice }
import ./space { JointSpace, SingularCell }
import ./survey

test "a determinant's scale is the arm's reach, squared or cubed" {
  base = Joint { length: 0.0, offset: 100.0, twist: 90, min: 0, max: 90 }
  link = Joint { length: -3.0, offset: 4.0, min: 0, max: 90 }
  expect determinant_scale(Arm { joints: [link, link] }, :moving) == 36.0
  expect determinant_scale(Arm { joints: [base, link] }, :moving) == 25.0
  expect determinant_scale(Arm { joints: [base, link, link] }, :moving) == 1000.0

  // The last axis points the other way, so the two offsets cancel.
  expect determinant_scale(Arm { joints: [base, Joint { ..link, twist: 180 }, link] }, :moving)
    == 216.0
}

test "with turning, the reach ends at the last joint's axis" {
  base = Joint { length: 0.0, offset: 100.0, twist: 90, min: 0, max: 90 }
  link = Joint { length: -3.0, offset: 4.0, min: 0, max: 90 }
  bent = Joint { ..link, twist: 90 }
  expect determinant_scale(Arm { joints: [link, link, link] }, :moving_and_turning) == 36.0
  expect determinant_scale(
    Arm { joints: [base, bent, bent, bent, bent, link] },
    :moving_and_turning,
  ) == 20.0.powi(3)

  // The last three axes are parallel, so none of their offsets counts.
  expect determinant_scale(
    Arm { joints: [base, bent, bent, link, link, link] },
    :moving_and_turning,
  ) == 16.0.powi(3)
}

type Hundredths = Int where -100 <= it <= 100
type TwistMultiple = Int where -2 <= it <= 2
type Exponent = Int where -9 <= it <= 9
type Turns = Int where -2700 <= it <= 2700

data DrawnJoint {
  length: Hundredths,
  offset: Hundredths,
  twist: TwistMultiple,
  angle: Bearing,
  turns: Turns,       // added to both the joint's angle and its angle_offset
  slide: Exponent?,   // how far the link is moved along its axes, if they're parallel
  tilt: TiltChoice?,  // of parallel axes that aren't among those that are straightened
}

data DrawnArm { joints: [DrawnJoint; 8], spare: Size, unit: Exponent, is_planar: Bool }

// An arm whose lower limits are a singular pose, or none if the drawn one can't be made so. Axes
// that are parallel and in a straight line can only move the hand one way, and turn it one way.
// So this straightens enough of the last joints that the rest can't make up for them.
fn straightened(drawn: DrawnArm, motion: Motion) -> Arm? {
  bent_count = if drawn.is_planar { 0 } else if motion is :moving { 1 } else { 3 }
  fewest = bent_count + if motion is :moving { 2 } else { 3 }
  unit = 10.0.powi(drawn.unit) / 100.0
  var joints = List<Joint>()
  for at, joint in drawn.joints[..fewest + drawn.spare % (9 - fewest)] {
    angle = Angle(if at > bent_count { 180 * (joint.angle % 2) } else { joint.angle })
    turns = Angle(360 * joint.turns)
    joints.push(Joint {
      length: F64(joint.length) * unit,
      offset: F64(joint.offset) * unit,
      twist: Angle(joint.twist * if at < bent_count { 90 } else { 180 }),
      angle_offset: turns - 0.1,
      min: turns + 0.1 + angle,
      max: turns + 10 + angle,
    })
  }

  for at, joint in drawn.joints[..joints.size - 1] {
    if joints[at].twist % 180 != 0 { continue }

    // Both are kept small enough that no offset passes the limit of 1e9.
    if at < bent_count and drawn.unit <= 0 and joint.tilt is some(choice) {
      calibration.tilt(edit joints, at, calibration.slight_tilts[choice], joint.angle)
    } else if drawn.unit < 9 and joint.slide is some(exponent) {
      slide = 10.0.powi(exponent) / 4.0
      joints[at].offset += slide
      joints[at + 1].offset -= if joints[at].twist % 360 == 0 { slide } else { -slide }
    }
  }

  arm = Arm { joints }
  if arm.is_planar() == drawn.is_planar { arm } else { none }
}

// Each joint has one cell, so there's only one in all.
fn only_cell(arm: Arm, motion: Motion, threshold: F64) -> SingularCell? {
  grid = Grid.of(arm, arm.joints.map(_ => Step(360))) else panic("it's small")
  space = JointSpace { arm: Kinematics(arm, motion), grid, threshold }
  survey.survey(space, Slice { start: 0, end: 1 }).cells.first()
}

test "an exactly singular corner marks its cell, for any arm, unit and threshold" (
  drawn: DrawnArm,
) {
  motion = each(Motion.all)
  arm = straightened(drawn, motion) else return
  expect only_cell(arm, motion, each(5e-324, 1e-20, 1.0))
    == SingularCell { number: 0, reason: :below_threshold, named_corner: 0, smallest: 0.0 }
}

fn bare() -> Joint { Joint { length: 0.0, min: 0, max: 10 } }

fn is_exactly_singular(joints: List<Joint>, motion: Motion) -> Bool {
  only_cell(Arm { joints }, motion, 1e-20)?.smallest == 0.0
}

test "a straight elbow is found below a huge offset" {
  upper = Joint { ..bare(), length: 0.4, twist: 180 }
  expect is_exactly_singular([upper, Joint { ..bare(), length: 0.3, offset: 1e9 }], :moving)
}

test "a folded elbow is found after thousands of turns" {
  var joints = List.filled(8, bare())
  joints[3].length = 1.0
  joints[6] = Joint { length: -1.0, angle_offset: 485_639.9, min: 485_820.1, max: 485_830 }
  expect is_exactly_singular(joints, :moving)
}

test "a straight arm is found on a base whose two axes are all but parallel" {
  var joints = List.filled(7, bare())
  joints[0].length = -0.05
  joints[1].twist = -90
  joints[2] = Joint { ..bare(), twist: 90, angle_offset: 15 }
  joints[3].angle_offset = 3
  joints[5].length = 0.01
  calibration.tilt(edit joints, 0, -0.000001, -33)
  expect is_exactly_singular(joints, :moving_and_turning)
}

// An arm with two to four joints, or six if its turning counts, and one small cell.
fn with_small_cell(drawn: DrawnArm, motion: Motion, unit: F64) -> Arm {
  count = if motion is :moving { 2 + drawn.spare % 3 } else { 6 }
  Arm {
    joints: drawn.joints[..count].map(joint => Joint {
      length: F64(joint.length) * unit / 100.0,
      offset: F64(joint.offset) * unit / 100.0,
      twist: Angle(90 * joint.twist),
      min: Angle(joint.angle),
      max: Angle(joint.angle + 1),
    }),
  }
}

// The twin is the same arm in another unit, turned about its first joint, so it rounds otherwise.
test "a threshold marks a cell if it's clearly above the determinant, and not if it's equal" (
  drawn: DrawnArm,
  turn: Bearing,
) {
  motion = each(Motion.all)
  arm = with_small_cell(drawn, motion, 1.0)
  smallest = only_cell(arm, motion, 1e9)?.smallest else panic("every cell is below that")
  if smallest == 0.0 { return }

  var twin = with_small_cell(drawn, motion, 10.0.powi(drawn.unit))
  twin.joints[0].angle_offset = Angle(turn)
  scale = determinant_scale(twin, motion)
  equal = smallest / determinant_scale(arm, motion) * scale
  expect only_cell(twin, motion, equal)?.reason != :below_threshold
  expect only_cell(twin, motion, equal + scale * 2e-12)?.reason == :below_threshold
}
