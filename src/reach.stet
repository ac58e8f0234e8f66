// How far an arm reaches. Each run of parallel axes counts as one straight link, and the reach is
// their lengths added up. It's the same for any description of one arm.
import ./anchors
import ./angles
import ./arm { Arm, Joint, Motion }

// If turning counts, the determinant doesn't depend on the tool, and so the reach mustn't either.
pub fn measure(arm: Arm, motion: Motion) -> F64 {
  match motion {
    :moving => to_hand(arm)
    :moving_and_turning => to_last_axis(arm.joints_before_tool())
  }
}

fn to_hand(arm: Arm) -> F64 {
  runs(arm.joints_before_tool()).sum(run => run.weight * run.straight_length(arm.joints))
}

fn to_last_axis(before_tool: [Joint]) -> F64 {
  runs(before_tool).sum(run => {
    if run.last < before_tool.size { return run.weight * run.straight_length(before_tool) }

    // The last run stops at the tool's axis, so it has no offset along that.
    joints = before_tool[run.first..]
    run.weight * stretched_length(joints, anchors.heights_from_start(joints))
  })
}

// The joints from `first` to `last`, and how fully they count as one whole run, from 0 to 1.
data Run { first: Size, last: Size, weight: F64 }

// Where two axes are only partly parallel, the runs that end there and those that go on each count
// in part, so the reach doesn't jump at any twist. Otherwise, each joint is in one run of weight 1.
fn runs(before_tool: [Joint]) -> List<Run> {
  // How fully each axis is parallel to the one before. The base and the hand always end a run.
  joins = [0.0] + before_tool.map(joint => joint.parallelism()) + [0.0]
  var found = List<Run>()
  for first in 0..=before_tool.size {
    for last in first..=before_tool.size {
      weight = run_weight(joins[first], joins[first + 1..last + 1], joins[last + 1])
      if weight > 0.0 { found.push(Run { first, last, weight }) }
    }
  }

  found
}

// A run's axes are parallel to each other, and not to the one before them or the one after.
fn run_weight(join_before: F64, joins_within: [F64], join_after: F64) -> F64 {
  var weight = 1.0 - join_before
  for join in joins_within { weight *= join }
  weight - weight * join_after
}

// Only a run's net offset matters, since a description may share that among its joints in any way.
// The first run's only lifts the hand, so it's left out.
fn Run.straight_length(self, all_joints: [Joint]) -> F64 {
  joints = all_joints[@first..@last + 1]
  heights = if @first == 0 {
    anchors.heights_level_with_last(joints)
  } else {
    anchors.heights_from_start(joints)
  }

  last = joints.size - 1
  length = stretched_length(joints[..last], heights) + joints[last].length.abs()
  length.hypot(heights[last])
}

// The distances from each anchor to the next, added up. Between parallel axes, that's the length.
fn stretched_length(joints: [Joint], heights: [F64]) -> F64 {
  var length = 0.0
  for at, joint in joints {
    length += joint.length.hypot(heights[at] * angles.sin_cos(joint.twist).0)
  }

  length
}
