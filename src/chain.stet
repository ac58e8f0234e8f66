// The links that poses are worked out from. They run from anchor to anchor, and anchors stay near
// the arm, so no huge offsets have to cancel at each pose.
import ./anchors
import ./angles { Angle, max_joints }
import ./arm { Arm, Joint }

// The way from one axis's anchor to the next one's, in the frame that the joint turns, and then the
// twist.
pub data Link { length: F64, side: F64, rise: F64, sin_twist: F64, cos_twist: F64 }

fn Link.new(length: F64, height: F64, twist: Angle) -> Link {
  (sin_twist, cos_twist) = angles.sin_cos(twist)
  aside = height * sin_twist
  Link { length, side: aside * cos_twist, rise: aside * sin_twist, sin_twist, cos_twist }
}

// The tool's twist only turns the hand, so it isn't used. The hand is the anchor of an axis that
// passes through it at a right angle. That makes `rise` the height, and `side` 0 but for rounding,
// which decides the last digit of a few printed determinants.
fn Link.to_hand(length: F64, height: F64) -> Link { Link(length, height, 90) }

fn Link.bits(self) -> [u64; 5] {
  [@length.bits(), @side.bits(), @rise.bits(), @sin_twist.bits(), @cos_twist.bits()]
}

// `lift` is how far the first anchor is along its axis.
pub data Chain { lift: F64, links: List<Link> } where links.size <= max_joints

pub fn Chain.to_hand(arm: Arm) -> Chain {
  claim result.links.size == arm.joints.size

  joints = arm.joints_before_tool()
  tool = joints.size
  heights = heights_level_with(arm.joints, first_bend(joints) else tool)
  Chain {
    lift: joints[0].offset - heights[0],
    links: links_of(joints, heights) + [Link.to_hand(arm.joints[tool].length, heights[tool])],
  }
}

// The tool mustn't change this chain. So if there's no bend to be level with, it's measured from
// the base.
pub fn Chain.to_last_axis(arm: Arm) -> Chain {
  claim result.links.size == arm.joints.size - 1

  joints = arm.joints_before_tool()
  heights = match first_bend(joints) {
    some(bend) => heights_level_with(joints, bend)
    none => anchors.heights_from_start(joints)
  }

  Chain { lift: joints[0].offset - heights[0], links: links_of(joints, heights) }
}

pub fn Chain.is_identical(self, other: Chain) -> Bool {
  @lift.bits() == other.lift.bits()
    and @links.size == other.links.size
    and every at, link in @links { link.bits() == other.links[at].bits() }
}

// The first joint whose axis isn't fully parallel to the next.
fn first_bend(joints: [Joint]) -> Int? { joints.find_where(joint => joint.parallelism() < 1.0) }

// Each link's height, if that of link `level` is 0. Then the offsets up to there only lift the
// chain, however tall a column they make.
fn heights_level_with(joints: [Joint], level: Int) -> List<F64> {
  anchors.heights_level_with_last(joints[..level + 1])[..level]
    + anchors.heights_from_first(joints[level..], 0.0)
}

fn links_of(joints: [Joint], heights: [F64]) -> List<Link> {
  List.filled_by(joints.size, at => Link(joints[at].length, heights[at], joints[at].twist))
}
