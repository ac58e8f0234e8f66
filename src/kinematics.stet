// An arm that's ready to be posed, and the choice of determinant that says how near to singular a
// pose is.
import vectors { Vec3, vec3 }
import extra/dual { Elementary }
import ./angles { Configuration, max_joints }
import ./arm { Arm, Motion }
import ./chain { Chain, Link }
import ./hand { Hand }
import ./linear_algebra { Column, spanned_area, spanned_volume, triangulate }
import ./resolution { Resolution, determinant_scale, resolution_of, zero_if_unresolved }

// An arm, with all that doesn't depend on its pose worked out once.
pub type Kinematics {
  to_hand: Chain,
  to_last_axis: Chain,
  angle_offsets: Configuration,
  is_planar: Bool,
  motion: Motion,
  pub readonly resolution: Resolution,
}

pub fn Kinematics.new(arm: Arm, motion: Motion) -> Kinematics {
  require motion is :moving or arm.joints.size >= arm.direction_count(motion)

  claim identical(result.resolution, resolution_of(arm, motion))

  Kinematics {
    to_hand: Chain.to_hand(arm),
    to_last_axis: Chain.to_last_axis(arm),
    angle_offsets: Configuration.of(arm.joints, joint => F64(joint.angle_offset)),
    is_planar: arm.is_planar(),
    motion,
    resolution: resolution_of(arm, motion),
  }
}

pub fn Kinematics.is_identical(self, other: Kinematics) -> Bool {
  @to_hand.is_identical(other.to_hand)
    and @to_last_axis.is_identical(other.to_last_axis)
    and @angle_offsets.is_identical(other.angle_offsets)
    and @is_planar == other.is_planar
    and @motion == other.motion
    and @resolution.bits() == other.resolution.bits()
}

pub fn Kinematics.hand(self, pose: Configuration) -> Hand {
  Hand(@to_hand, (pose + @angle_offsets).radians())
}

// If the Jacobian isn't square, this is the product of its singular values, which is never
// negative. Like a determinant, that's 0 exactly where the Jacobian loses rank.
pub inline fn Kinematics.determinant(self, pose: Configuration) -> F64 {
  var radians = (pose + @angle_offsets).radians()
  radians[0] = 0.0  // The first joint turns the whole arm, so it could only change the rounding.
  value = match @motion {
    :moving => moving_determinant(@to_hand, radians, @is_planar)
    :moving_and_turning => turning_determinant(@to_last_axis.links, radians, @is_planar)
  }

  zero_if_unresolved(value, @resolution)
}

fn moving_determinant(to_hand: Chain, radians: [F64; max_joints], is_planar: Bool) -> F64 {
  hand = Hand(to_hand, radians)
  match hand.jacobian[..to_hand.links.size] {
    [a, b] => if is_planar { a.cross(b).z } else { a.cross(b).length() }
    [a, b, c] if not is_planar => a.cross(b).dot(c)
    columns => if is_planar { spanned_area(columns) } else { spanned_volume(columns) }
  }
}

// When turning counts, the Jacobian's rows are the rates along x, y and z, and then about them.
const all_rows = [0, 1, 2, 3, 4, 5]
const planar_rows = [0, 1, 5]  // along x and y, and about z

// For a joint whose axis passes through `point`. It gives the motion of the hand as a rigid body,
// measured at the origin.
fn column_for(point: Vec3<F64>, axis: Vec3<F64>) -> Column {
  moving = point.cross(axis)
  Column { entries: [moving.x, moving.y, moving.z, axis.x, axis.y, axis.z] }
}

// Once turning counts, the determinant is the same wherever the hand's motion is measured, so it
// depends only on how the joints' axes lie among themselves. This is given just the links between
// the axes, so that the tool doesn't change even how the result is rounded.
fn turning_determinant(links: [Link], radians: [F64; max_joints], is_planar: Bool) -> F64 {
  var x = vec3(1.0, 0.0, 0.0), y = vec3(0.0, 1.0, 0.0), z = vec3(0.0, 0.0, 1.0)
  var point = Vec3<F64>.zero(), columns = [column_for(point, z); max_joints]
  for joint, link in links {
    // `determinant` has set the first angle to 0, so skipping it changes nothing but the speed. It
    // saves 4% of a three-joint sweep.
    if joint > 0 {
      (sin, cos) = radians[joint].sin_cos()
      (x, y) = (x * cos + y * sin, y * cos - x * sin)
    }

    point += x * link.length + y * link.side + z * link.rise
    (y, z) = (y * link.cos_twist + z * link.sin_twist, z * link.cos_twist - y * link.sin_twist)
    columns[joint + 1] = column_for(point, z)
  }

  rows = if is_planar { planar_rows[..] } else { all_rows[..] }
  product = triangulate(edit columns[..links.size + 1], rows)
  if links.size + 1 == rows.size { product } else { product.abs() }
}

// The first joint's angle never changes a determinant, so a map can't vary with it.
pub proof fn the_first_joint_is_ignored(arm: Kinematics, a: Configuration, b: Configuration) {
  require every joint in 1..max_joints { identical(a.degrees[joint], b.degrees[joint]) }

  claim identical(arm.determinant(a), arm.determinant(b))
}

// When turning counts, a map doesn't depend on the last joint's length, offset or twist.
pub proof fn the_tool_is_ignored(a: Arm, b: Arm, pose: Configuration) {
  require a.joints.size == b.joints.size, a.joints.size >= a.direction_count(:moving_and_turning)
  require every at, joint in a.joints {
    other = b.joints[at]
    if at < a.joints.size - 1 {
      identical(joint, other)
    } else {
      joint.angle_offset == other.angle_offset
    }
  }

  claim a.direction_count(:moving_and_turning) == b.direction_count(:moving_and_turning)
  claim identical(
    determinant_scale(a, :moving_and_turning),
    determinant_scale(b, :moving_and_turning),
  )
  claim if Kinematics(a, :moving_and_turning) returns first
      and Kinematics(b, :moving_and_turning) returns second {
    identical(first.resolution, second.resolution)
      and identical(first.determinant(pose), second.determinant(pose))
  }

  // The last joint's angle offset is all of it that the determinant is given.
  if Kinematics(a, :moving_and_turning) returns first
      and Kinematics(b, :moving_and_turning) returns second {
    prove identical(first.angle_offsets, second.angle_offsets)
  }
}
