import tasks
import ./angles { Angle }
import ./arm { Arm, Joint, Motion }
import ./grid { Grid, Step }
import ./kinematics { Kinematics }
import ./model { SmallArm, TiltChoice }
import ./resolution { determinant_scale }
import ./verdict { Reason }

fn check_slice(small: SmallArm, expected: [SingularCell], slice: Slice) {
  found = survey(small.space(), slice)
  expect found.cells == expected.filter(cell => slice.start <= cell.number < slice.end)
}

test "any slice of any arm has the model's singular cells" (drawn: SmallArm, a: Size, b: Size) {
  small = each(drawn.released(), drawn)
  count = small.grid().cells.size()
  slice = Slice { start: min(a % count, b % count), end: max(a % count, b % count) + 1 }
  expected = small.singular_cells()
  check_slice(small, expected, slice)
  check_slice(small, expected, Slice { start: 0, end: count })
}

test "slices that cross rows and layers have the model's singular cells" {
  small = model.elbow()
  expected = small.singular_cells()
  expect expected.size < 75
    and Reason.all.all(reason => expected.any(cell => cell.reason == reason))

  for start in 0..75 {
    for size in [1, 2, 4, 16, 31] {
      check_slice(small, expected, Slice { start, end: min(start + size, 75) })
    }
  }
}

test "a table works out only the corners that its piece needs, each once" {
  small = model.elbow()
  expect corners_kept(small, Slice { start: 40, end: 41 }) == 8
  expect corners_kept(small, Slice { start: 0, end: 75 }) == small.grid().corners.size()
}

test "a held joint needs half the corners that one wide cell does" {
  var wide = model.elbow(), held = model.elbow()
  wide.joints[0].step = 130
  held.joints[0].hold = 5
  expect corners_kept(wide, Slice { start: 0, end: 25 }) == 72
  expect corners_kept(held, Slice { start: 0, end: 25 }) == 36
}

test "a table has the size that's foreseen for it" (drawn: SmallArm, a: Size, b: Size) {
  small = each(drawn.released(), drawn)
  grid = small.grid()
  start = a % grid.cells.size()
  piece = Slice { start, end: start + b % (grid.cells.size() - start) + 1 }
  width = grid.first_corner(piece.end - 1) + 1 - grid.first_corner(start)
  expect corners_kept(small, piece) == table_size(grid.corner_offsets(), width)
}

fn corners_kept(small: SmallArm, piece: Slice) -> Int {
  CornerTable(small.space(), piece).values.size
}

type Hundredths = Int where -100 <= it <= 100
type Whole = Int where -180 <= it <= 180
type Quarters = Int where -2 <= it <= 2
type Exponent = Int where -9 <= it <= 9
type Turns = Int where -2700 <= it <= 2700

data DrawnJoint {
  length: Hundredths,
  offset: Hundredths,
  twist: Quarters,
  angle: Whole,
  turns: Turns,       // added to both the joint's angle and its angle_offset
  slide: Exponent?,   // how far the link is moved along its axes, if they're parallel
  tilt: TiltChoice?,  // of parallel axes that aren't among those that are straightened
}

data DrawnArm { joints: [DrawnJoint; 8], spare: Size, unit: Exponent, is_planar: Bool }

// An arm whose lower limits are a singular pose, or none if the drawn one can't be made so. Axes
// that are parallel and in a straight line can only move the hand one way, and turn it one way.
// So this straightens enough of the last joints that the rest can't make up for them.
fn straightened(drawn: DrawnArm, motion: Motion) -> Arm? {
  bent_count = if drawn.is_planar { 0 } else if motion is :moving { 1 } else { 3 }
  fewest = bent_count + if motion is :moving { 2 } else { 3 }
  unit = 10.0.powi(drawn.unit) / 100.0
  var joints = List<Joint>()
  for at, joint in drawn.joints[..fewest + drawn.spare % (9 - fewest)] {
    angle = Angle(if at > bent_count { 180 * (joint.angle % 2) } else { joint.angle })
    turns = Angle(360 * joint.turns)
    joints.push(Joint {
      length: F64(joint.length) * unit,
      offset: F64(joint.offset) * unit,
      twist: Angle(joint.twist * if at < bent_count { 90 } else { 180 }),
      angle_offset: turns - 0.1,
      min: turns + 0.1 + angle,
      max: turns + 10 + angle,
    })
  }

  for at, joint in drawn.joints[..joints.size - 1] {
    if joints[at].twist % 180 != 0 { continue }

    // Both are kept small enough that no offset passes the limit of 1e9.
    if at < bent_count and drawn.unit <= 0 and joint.tilt is some(choice) {
      model.tilt(edit joints, at, model.slight_tilts[choice], joint.angle)
    } else if drawn.unit < 9 and joint.slide is some(exponent) {
      slide = 10.0.powi(exponent) / 4.0
      joints[at].offset += slide
      joints[at + 1].offset -= if joints[at].twist % 360 == 0 { slide } else { -slide }
    }
  }

  arm = Arm { joints }
  if arm.is_planar() == drawn.is_planar { arm } else { none }
}

// Each joint has one cell, so there's only one in all.
fn only_cell(arm: Arm, motion: Motion, threshold: F64) -> SingularCell? {
  grid = Grid.of(arm, arm.joints.map(_ => Step(360))) else panic("it's small")
  space = JointSpace { arm: Kinematics(arm, motion), grid, threshold }
  survey(space, Slice { start: 0, end: 1 }).cells.first()
}

test "an exactly singular corner marks its cell, for any arm, unit and threshold" (
  drawn: DrawnArm,
) {
  motion = each(Motion.all)
  arm = straightened(drawn, motion) else return
  expect only_cell(arm, motion, each(5e-324, 1e-20, 1.0))
    == SingularCell { number: 0, reason: :below_threshold, named_corner: 0, smallest: 0.0 }
}

fn bare() -> Joint { Joint { length: 0.0, min: 0, max: 10 } }

fn is_exactly_singular(joints: List<Joint>, motion: Motion) -> Bool {
  only_cell(Arm { joints }, motion, 1e-20)?.smallest == 0.0
}

test "a straight elbow is found below a huge offset" {
  upper = Joint { ..bare(), length: 0.4, twist: 180 }
  expect is_exactly_singular([upper, Joint { ..bare(), length: 0.3, offset: 1e9 }], :moving)
}

test "a folded elbow is found after thousands of turns" {
  var joints = List.filled(8, bare())
  joints[3].length = 1.0
  joints[6] = Joint { length: -1.0, angle_offset: 485_639.9, min: 485_820.1, max: 485_830 }
  expect is_exactly_singular(joints, :moving)
}

test "a straight arm is found on a base whose two axes are all but parallel" {
  var joints = List.filled(7, bare())
  joints[0].length = -0.05
  joints[1].twist = -90
  joints[2] = Joint { ..bare(), twist: 90, angle_offset: 15 }
  joints[3].angle_offset = 3
  joints[5].length = 0.01
  model.tilt(edit joints, 0, -0.000001, -33)
  expect is_exactly_singular(joints, :moving_and_turning)
}

// An arm with two to four joints, or six if its turning counts, and one small cell.
fn posed(drawn: DrawnArm, motion: Motion, unit: F64) -> Arm {
  count = if motion is :moving { 2 + drawn.spare % 3 } else { 6 }
  Arm {
    joints: drawn.joints[..count].map(joint => Joint {
      length: F64(joint.length) * unit / 100.0,
      offset: F64(joint.offset) * unit / 100.0,
      twist: Angle(90 * joint.twist),
      min: Angle(joint.angle),
      max: Angle(joint.angle + 1),
    }),
  }
}

// The twin is the same arm in another unit, turned about its first joint, so it rounds otherwise.
test "a threshold marks a cell if it's clearly above the determinant, and not if it's equal" (
  drawn: DrawnArm,
  turn: Whole,
) {
  motion = each(Motion.all)
  arm = posed(drawn, motion, 1.0)
  smallest = only_cell(arm, motion, 1e9)?.smallest else panic("every cell is below that")
  if smallest == 0.0 { return }

  var twin = posed(drawn, motion, 10.0.powi(drawn.unit))
  twin.joints[0].angle_offset = Angle(turn)
  scale = determinant_scale(twin, motion)
  equal = smallest / determinant_scale(arm, motion) * scale
  expect only_cell(twin, motion, equal)?.reason != :below_threshold
  expect only_cell(twin, motion, equal + scale * 2e-12)?.reason == :below_threshold
}

type CountChoice = Int where 0 <= it < 6
type GridShape = List<CountChoice> where 2 <= it.size <= 8
type Few = Int where 0 <= it <= 6
const cell_counts = [1, 1, 2, 3, 1000, 300_000]

// The slice runs across the start of a row, a layer or a larger part of the grid.
test "a few cells take little memory, wherever they are in any grid" (
  shape: GridShape,
  part: Size,
  before: Few,
  after: Few,
) {
  joints =
    shape.map(choice => Joint { length: 1.0, twist: 90, min: 0, max: Angle(cell_counts[choice]) })
  grid = Grid.of(Arm { joints }, joints.map(_ => Step(1))) else return
  space = JointSpace { arm: Kinematics(Arm { joints }, :moving), grid, threshold: 1e9 }
  stride = grid.cells.strides[each(0..joints.size)]
  middle = (part + 1) % (grid.cells.size() / stride) * stride
  slice = Slice { start: max(middle - before, 0), end: min(middle + after + 1, grid.cells.size()) }
  found = tasks.isolated(limits: tasks.Limits { memory: 1 << 20 }, () => survey(space, slice).cells)
  expect found.map(cell => cell.number)
    == List.filled_by(slice.end - slice.start, n => slice.start + n)
}
