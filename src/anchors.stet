// A description puts each link where its two axes come nearest. If they're nearly parallel, that
// may be far from the arm, with huge offsets there and back. So the arm is measured between anchors
// instead. Each axis has one, which is its nearest point to the anchor before.
//
// A link's height is how far it is along its joint's axis from that anchor. Any one height fixes
// all the others.
import ./angles
import ./arm { Joint }

// Each link's height, if the first anchor is where the first joint's offset is measured from.
pub fn heights_from_start(joints: [Joint]) -> List<F64> {
  heights_from_first(joints, joints.first()?.offset else return [])
}

// Each link's height, given the first one's.
pub fn heights_from_first(joints: [Joint], first_height: F64) -> List<F64> {
  var heights = List.filled(joints.size, first_height)
  for at in 1..joints.size {
    heights[at] = joints[at].offset + heights[at - 1] * cos_twist(joints[at - 1])
  }

  heights
}

// Each link's height, if the last one's is 0. The axes have to be roughly parallel.
pub fn heights_level_with_last(joints: [Joint]) -> List<F64> {
  var heights = List.filled(joints.size, 0.0)
  for at in reverse 1..joints.size {
    heights[at - 1] = (heights[at] - joints[at].offset) / cos_twist(joints[at - 1])
  }

  heights
}

fn cos_twist(joint: Joint) -> F64 { angles.sin_cos(joint.twist).1 }
