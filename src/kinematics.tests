import ./angles { Angle }
import ./arm { Joint }

type Whole = Int where -360 <= it <= 360

fn joint(length: F64, twist: Angle = 0) -> Joint { Joint { length, twist, min: -180, max: 180 } }
fn pose_of(degrees: [Int]) -> Configuration { Configuration.of(degrees, angle => F64(angle)) }
fn sin(degrees: Int) -> F64 { F64(degrees).to_radians().sin() }
fn cos(degrees: Int) -> F64 { F64(degrees).to_radians().cos() }

fn determinant_of(joints: List<Joint>, degrees: [Int]) -> F64 {
  Kinematics(Arm { joints }).determinant(pose_of(degrees))
}

test "a planar pair has the textbook's determinant" (a: Whole, b: Whole) {
  expect determinant_of([joint(0.4), joint(0.3)], [a, b]).is_near(0.4 * 0.3 * sin(b), 1e-12)
}

test "an elbow arm has the textbook's determinant" (a: Whole, b: Whole, c: Whole) {
  expected = -2.0 * 3.0 * sin(c) * (2.0 * cos(b) + 3.0 * cos(b + c))
  found = determinant_of([joint(0.0, 90), joint(2.0), joint(3.0)], [a, b, c])
  expect found.is_near(expected, 1e-12)
}

test "a pan-and-tilt head is singular where it points along its first axis" (a: Whole, b: Whole) {
  expect determinant_of([joint(0.0, 90), joint(2.0)], [a, b]).is_near(4.0 * cos(b).abs(), 1e-12)
}

test "three planar links are singular only in a straight line" {
  links: List<Joint> = [joint(1.0), joint(1.0), joint(1.0)]
  expect determinant_of(links, [30, each(0, 180), each(0, 180)]) < 1e-12

  // The columns are (-1, 2), (-1, 1) and (-1, 0), whose minors are 1, 2 and 1.
  expect determinant_of(links, [0, 0, 90]).is_near(6.0.sqrt(), 1e-12)
}

// A joint of a generated arm, with the angle that it's at.
type Span = Int where -3 <= it <= 3
data Posed { length: Span, offset: Span, twist: Whole, angle_offset: Whole, angle: Whole }
type PosedArm = List<Posed> where 2 <= it.size <= 8

fn arm_of(posed: PosedArm) -> Arm {
  Arm {
    joints: posed.map(each => Joint {
      length: F64(each.length),
      offset: F64(each.offset),
      twist: Angle(each.twist),
      angle_offset: Angle(each.angle_offset),
      min: -360,
      max: 360,
    }),
  }
}

// The model works outward from the base with no derivatives: a joint moves the hand at right
// angles both to its axis and to the line from there to the hand.
fn model_hand(posed: [Posed]) -> (Vec3<F64>, List<Vec3<F64>>) {
  var x = vec3(1.0, 0.0, 0.0), y = vec3(0.0, 1.0, 0.0), z = vec3(0.0, 0.0, 1.0)
  var at = vec3(0.0, 0.0, 0.0), axes = List<(Vec3<F64>, Vec3<F64>)>()
  for each in posed {
    axes.push((at, z))
    turn = each.angle + each.angle_offset
    turned_y = y * cos(turn) - x * sin(turn)
    x = x * cos(turn) + y * sin(turn)
    at = at + z * F64(each.offset) + x * F64(each.length)
    y = turned_y * cos(each.twist) + z * sin(each.twist)
    z = z * cos(each.twist) - turned_y * sin(each.twist)
  }

  (at, axes.map(((origin, axis)) => axis.cross(at - origin)))
}

test "the position and the Jacobian match a geometric model" (posed: PosedArm) {
  hand = Kinematics(arm_of(posed)).hand(pose_of(posed.map(each => each.angle)))
  (position, columns) = model_hand(posed)
  expect (hand.position - position).length() < 1e-10
  for i, column in columns { expect (hand.jacobian[i] - column).length() < 1e-10 }
}

test "with spare joints, the determinant's square is that of J times its transpose" (
  posed: PosedArm,
) {
  arm = arm_of(posed)
  if posed.size < 3 or arm.is_planar() { return }

  var x = vec3(0.0, 0.0, 0.0), y = x, z = x
  for column in model_hand(posed).1 {
    x = x + column * column.x
    y = y + column * column.y
    z = z + column * column.z
  }

  found = Kinematics(arm).determinant(pose_of(posed.map(each => each.angle)))
  expect (found * found).is_near(x.cross(y).dot(z), 1e-5)
}

// A link between two parallel axes can slide along them, and the hand stays where it is.
type Quarters = Int where -4 <= it <= 4
data Sliding { length: Span, offset: Span, twist: Quarters, slide: Span, angle: Whole }
type SlidingArm = List<Sliding> where 2 <= it.size <= 8

test "descriptions that have the same determinants have the same scale" (
  links: SlidingArm,
  lift: Span,
) {
  joints = links.map(link => {
    Joint { ..joint(F64(link.length), Angle(90 * link.twist)), offset: F64(link.offset) }
  })

  var moved = copy joints
  moved[0].offset += F64(lift)
  for at, link in links[..links.size - 1] {
    if link.twist % 2 != 0 { continue }
    moved[at].offset += F64(link.slide)
    moved[at + 1].offset -= F64(link.slide) * cos(90 * link.twist)
  }

  pose = links.map(link => Int(link.angle))
  expect determinant_of(moved, pose).is_near(determinant_of(joints, pose), 1e-8)
  expect Arm { joints: moved }.determinant_scale() == Arm { joints }.determinant_scale()
}
