import ./angles { Angle }
import ./arm { Joint }
import ./descriptions { ur5 }
import ./samples { Span }

type Rotation = Int where -360 <= it <= 360

fn joint(length: F64, twist: Angle = 0) -> Joint { Joint { length, twist, min: -180, max: 180 } }
fn pose_of(degrees: [Int]) -> Configuration { Configuration.of(degrees, angle => F64(angle)) }
fn sin(degrees: Int) -> F64 { F64(degrees).to_radians().sin() }
fn cos(degrees: Int) -> F64 { F64(degrees).to_radians().cos() }

fn determinant_of(joints: List<Joint>, degrees: [Int]) -> F64 {
  Kinematics(Arm { joints }, :moving).determinant(pose_of(degrees))
}

test "a planar pair has the textbook's determinant" (a: Rotation, b: Rotation) {
  expect determinant_of([joint(0.4), joint(0.3)], [a, b]).is_near(0.4 * 0.3 * sin(b), 1e-12)
}

test "an elbow arm has the textbook's determinant" (a: Rotation, b: Rotation, c: Rotation) {
  expected = -2.0 * 3.0 * sin(c) * (2.0 * cos(b) + 3.0 * cos(b + c))
  found = determinant_of([joint(0.0, 90), joint(2.0), joint(3.0)], [a, b, c])
  expect found.is_near(expected, 1e-12)
}

test "a pan-and-tilt head is singular where it points along its first axis" (
  a: Rotation,
  b: Rotation,
) {
  expect determinant_of([joint(0.0, 90), joint(2.0)], [a, b]).is_near(4.0 * cos(b).abs(), 1e-12)
}

test "three planar links are singular only in a straight line" {
  links: List<Joint> = [joint(1.0), joint(1.0), joint(1.0)]
  expect determinant_of(links, [30, each(0, 180), each(0, 180)]) < 1e-12

  // The columns are (-1, 2), (-1, 1) and (-1, 0), whose minors are 1, 2 and 1.
  expect determinant_of(links, [0, 0, 90]).is_near(6.0.sqrt(), 1e-12)
}

// A joint of a generated arm, with the angle that it's at.
data Posed { length: Span, offset: Span, twist: Rotation, angle_offset: Rotation, angle: Rotation }
type PosedArm = List<Posed> where 2 <= it.size <= 8

fn arm_of(posed: PosedArm) -> Arm {
  Arm {
    joints: posed.map(each => Joint {
      length: F64(each.length),
      offset: F64(each.offset),
      twist: Angle(each.twist),
      angle_offset: Angle(each.angle_offset),
      min: -360,
      max: 360,
    }),
  }
}

// The model works outward from the base with no derivatives: a joint moves the hand at right
// angles both to its axis and to the line from there to the hand.
// It returns the hand's position, and for each joint, how the hand moves and how it turns.
fn model_hand(posed: [Posed]) -> (Vec3<F64>, List<Vec3<F64>>, List<Vec3<F64>>) {
  var x = vec3(1.0, 0.0, 0.0), y = vec3(0.0, 1.0, 0.0), z = vec3(0.0, 0.0, 1.0)
  var at = vec3(0.0, 0.0, 0.0), axes = List<(Vec3<F64>, Vec3<F64>)>()
  for each in posed {
    axes.push((at, z))
    turn = each.angle + each.angle_offset
    turned_y = y * cos(turn) - x * sin(turn)
    x = x * cos(turn) + y * sin(turn)
    at = at + z * F64(each.offset) + x * F64(each.length)
    y = turned_y * cos(each.twist) + z * sin(each.twist)
    z = z * cos(each.twist) - turned_y * sin(each.twist)
  }

  (at, axes.map(((origin, axis)) => axis.cross(at - origin)), axes.map(((_, axis)) => axis))
}

test "the position and the Jacobian match a geometric model" (posed: PosedArm) {
  hand = Kinematics(arm_of(posed), :moving).hand(pose_of(posed.map(each => each.angle)))
  (position, columns, _) = model_hand(posed)
  expect (hand.position - position).length() < 1e-10
  for i, column in columns { expect (hand.jacobian[i] - column).length() < 1e-10 }
}

test "with spare joints, the determinant's square is that of J times its transpose" (
  posed: PosedArm,
) {
  arm = arm_of(posed)
  if posed.size < 3 or arm.is_planar() { return }

  var x = vec3(0.0, 0.0, 0.0), y = x, z = x
  for column in model_hand(posed).1 {
    x = x + column * column.x
    y = y + column * column.y
    z = z + column * column.z
  }

  found = Kinematics(arm, :moving).determinant(pose_of(posed.map(each => each.angle)))
  expect (found * found).is_near(x.cross(y).dot(z), 1e-5)
}

// A link between two parallel axes can slide along them, and the hand stays where it is.
type QuarterTurns = Int where -4 <= it <= 4
data Sliding { length: Span, offset: Span, twist: QuarterTurns, slide: Span, angle: Rotation }
type SlidingArm = List<Sliding> where 2 <= it.size <= 8

test "descriptions that have the same determinants have the same scale" (
  links: SlidingArm,
  lift: Span,
) {
  joints = links.map(link => {
    Joint { ..joint(F64(link.length), Angle(90 * link.twist)), offset: F64(link.offset) }
  })

  var moved = copy joints
  moved[0].offset += F64(lift)
  for at, link in links[..links.size - 1] {
    if link.twist % 2 != 0 { continue }
    moved[at].offset += F64(link.slide)
    moved[at + 1].offset -= F64(link.slide) * cos(90 * link.twist)
  }

  pose = links.map(link => Int(link.angle))
  expect determinant_of(moved, pose).is_near(determinant_of(joints, pose), 1e-8)
  for motion in Motion.all {
    expect determinant_scale(Arm { joints: moved }, motion)
      == determinant_scale(Arm { joints }, motion)
  }
}

fn with_turning(joints: List<Joint>, degrees: [Int]) -> F64 {
  Kinematics(Arm { joints }, :moving_and_turning).determinant(pose_of(degrees))
}

test "with turning, three planar links have the textbook's determinant" (at: [Rotation; 3]) {
  found = with_turning([joint(0.4), joint(0.3), joint(0.1)], at.map(angle => Int(angle)))
  expect found.is_near(0.4 * 0.3 * sin(at[1]), 1e-12)
}

// Its factors are 0 at a straight elbow, at a straight wrist, and with the wrist over the shoulder.
test "with turning, a UR5 has the textbook's determinant" (at: [Rotation; 6]) {
  (upper, fore, wrist) = (-0.425, -0.39225, 0.09465)
  radius = upper * cos(at[1]) + fore * cos(at[1] + at[2]) + wrist * sin(at[1] + at[2] + at[3])
  expected = upper * fore * sin(at[2]) * sin(at[4]) * radius
  expect with_turning(ur5.arm().joints, at.map(angle => Int(angle))).is_near(expected, 1e-12)
}

// Expands along the first row.
fn model_determinant(rows: [List<F64>]) -> F64 {
  if rows.is_empty() { return 1.0 }

  var sum = 0.0
  for at, entry in rows[0] {
    minor = model_determinant(rows[1..].map(row => row[..at] + row[at + 1..]))
    sum += if at % 2 == 0 { entry * minor } else { -entry * minor }
  }

  sum
}

// Returns a drawn arm that has enough joints for its turning to count.
fn turnable(drawn: [Posed; 8], spare: Int, is_planar: Bool) -> PosedArm {
  var posed = copy drawn[..spare + if is_planar { 3 } else { 6 }]
  if is_planar {
    for edit each in posed { each.twist = each.twist % 3 * 180 }
  }

  posed
}

test "with turning, the determinant is that of the Jacobian at the hand" (drawn: [Posed; 8]) {
  posed = turnable(drawn, each(0, 1, 2), each(false, true))
  (_, moves, turns) = model_hand(posed)
  var rows = List.filled_by(3, axis => moves.map(move => move.component(axis)))
    + List.filled_by(3, axis => turns.map(turn => turn.component(axis)))
  if arm_of(posed).is_planar() { rows = [rows[0], rows[1], rows[5]] }

  found = with_turning(arm_of(posed).joints, posed.map(each => Int(each.angle)))
  if posed.size == rows.size {
    expect found.is_near(model_determinant(rows), 1e-9)
  } else {
    squared = rows.map(a => rows.map(b => List.filled_by(a.size, i => a[i] * b[i]).sum()))
    expect found >= 0.0 and (found * found).is_near(model_determinant(squared), 1e-3)
  }
}

test "with turning, the tool and the two end angles don't change even the rounding" (
  drawn: [Posed; 8],
  tool: Posed,
  first_angle: Rotation,
) {
  posed = turnable(drawn, each(0, 1, 2), each(false, true))
  var changed = copy posed
  changed[0].angle = first_angle
  changed[posed.size - 1] = tool
  expect with_turning(arm_of(changed).joints, changed.map(each => Int(each.angle))).bits()
    == with_turning(arm_of(posed).joints, posed.map(each => Int(each.angle))).bits()
}
