// Where the hand is, and how it moves as each joint turns.
import vectors { Vec3, vec3 }
import extra/dual { Dual }
import ./angles { Configuration, max_joints }
import ./arm { Arm }

// A number, with its derivative with respect to each joint's angle in radians.
type Tracked = Dual<F64, max_joints>

fn fixed(value: F64) -> Tracked { Dual { v: value, d: [0.0; max_joints] } }

data Link { length: F64, offset: F64, sin_twist: F64, cos_twist: F64 }

fn Link.bits(self) -> [u64; 4] {
  [@length.bits(), @offset.bits(), @sin_twist.bits(), @cos_twist.bits()]
}

// An arm, with all that doesn't depend on its pose worked out once.
pub type Kinematics { links: List<Link>, angle_offsets: Configuration, is_planar: Bool }
  where links.size <= max_joints

pub fn Kinematics.new(arm: Arm) -> Kinematics {
  links = arm.joints.map(joint => {
    twist = F64(joint.twist).to_radians()
    Link {
      length: joint.length,
      offset: joint.offset,
      sin_twist: twist.sin(),
      cos_twist: twist.cos(),
    }
  })

  Kinematics {
    links,
    angle_offsets: Configuration.of(arm.joints, joint => F64(joint.angle_offset)),
    is_planar: arm.is_planar(),
  }
}

pub fn Kinematics.is_identical(self, other: Kinematics) -> Bool {
  @links.size == other.links.size
    and (every joint, link in @links { link.bits() == other.links[joint].bits() })
    and @angle_offsets.is_identical(other.angle_offsets)
    and @is_planar == other.is_planar
}

// The hand's position, and the Jacobian's column for each joint: the hand's velocity when that
// joint turns at one radian in each unit of time.
pub data Hand { position: Vec3<F64>, jacobian: [Vec3<F64>; max_joints] }

pub fn Kinematics.hand(self, pose: Configuration) -> Hand {
  var radians = (pose + @angle_offsets).degrees
  for edit angle in radians { angle = angle.to_radians() }
  turns = Dual.variables(radians)

  // Carry the hand from the last link's frame down to the base, a joint at a time.
  var x = fixed(0.0), y = fixed(0.0), z = fixed(0.0)
  for joint, link in reverse @links {
    along = x + fixed(link.length)
    across = y * link.cos_twist - z * link.sin_twist
    z = y * link.sin_twist + z * link.cos_twist + fixed(link.offset)
    (sin, cos) = turns[joint].sin_cos()
    x = along * cos - across * sin
    y = along * sin + across * cos
  }

  var jacobian = [Vec3<F64>.zero(); max_joints]
  for joint in 0..max_joints { jacobian[joint] = vec3(x.d[joint], y.d[joint], z.d[joint]) }
  Hand { position: vec3(x.v, y.v, z.v), jacobian }
}

// If the Jacobian isn't square, this is the product of its singular values, which is never
// negative. Like a determinant, that's 0 exactly where the Jacobian loses rank.
pub fn Kinematics.determinant(self, pose: Configuration) -> F64 {
  hand = @hand(pose)
  match hand.jacobian[..@links.size] {
    [a, b] => if @is_planar { a.cross(b).z } else { a.cross(b).length() }
    [a, b, c] if not @is_planar => a.cross(b).dot(c)
    columns => if @is_planar { spanned_area(columns) } else { spanned_volume(columns) }
  }
}

// This and `spanned_volume` give sqrt(det(J Jᵀ)) by the Cauchy-Binet formula. Forming J Jᵀ itself
// would lose half the digits near a singular pose, and could make the root's argument negative.
fn spanned_area(columns: [Vec3<F64>]) -> F64 {
  var squares = 0.0
  for i, a in columns {
    for b in columns[..i] { squares += a.cross(b).z.powi(2) }
  }

  squares.sqrt()
}

fn spanned_volume(columns: [Vec3<F64>]) -> F64 {
  var squares = 0.0
  for i, a in columns {
    for j, b in columns[..i] {
      normal = a.cross(b)
      for c in columns[..j] { squares += normal.dot(c).powi(2) }
    }
  }

  squares.sqrt()
}
