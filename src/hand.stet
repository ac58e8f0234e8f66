// Where the hand is, and how it moves as each joint turns.
import vectors { Vec3, vec3 }
import extra/dual { Dual, Elementary }
import ./angles { max_joints }
import ./chain { Chain }

// A number, with its derivative with respect to each joint's angle in radians.
type Tracked = Dual<F64, max_joints>

fn fixed(value: F64) -> Tracked { Dual { v: value, d: [0.0; max_joints] } }

// The hand's position, and the Jacobian's column for each joint: the hand's velocity when that
// joint turns at one radian in each unit of time.
pub data Hand { position: Vec3<F64>, jacobian: [Vec3<F64>; max_joints] }

pub fn Hand.new(to_hand: Chain, radians: [F64; max_joints]) -> Hand {
  turns = Dual.variables(radians)

  // Carry the hand from the last link's frame down to the base, a joint at a time.
  var x = fixed(0.0), y = fixed(0.0), z = fixed(0.0)
  for joint, link in reverse to_hand.links {
    along = x + fixed(link.length)
    across = y * link.cos_twist - z * link.sin_twist + fixed(link.side)
    z = y * link.sin_twist + z * link.cos_twist + fixed(link.rise)
    (sin, cos) = turns[joint].sin_cos()
    x = along * cos - across * sin
    y = along * sin + across * cos
  }

  var jacobian = [Vec3<F64>.zero(); max_joints]
  for joint in 0..max_joints { jacobian[joint] = vec3(x.d[joint], y.d[joint], z.d[joint]) }
  Hand { position: vec3(x.v, y.v, z.v + to_hand.lift), jacobian }
}
