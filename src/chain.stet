// Measures a chain of links. A description puts each link where its two axes come nearest. If
// they're nearly parallel, that may be far from the arm, with huge offsets there and back.
import ./angles
import ./arm { Joint }

// Two axes count as parallel up to the first of these many degrees, and not at all from the second.
const slight_tilt = 10.0
const bend = 30.0

// How fully a link's two axes count as parallel, from 0 to 1.
fn parallelism(link: Joint) -> F64 {
  tilt = F64(angles.half_turns(link.twist).1).abs()
  ((bend - tilt) / (bend - slight_tilt)).clamp(0.0, 1.0)
}

// Each axis has an anchor, which is its nearest point to the anchor before. This gives how far
// along the axis each link is from there. The first anchor is the chain's start, unless `level`
// names a link, and then it's wherever makes that link's height 0.
fn heights(links: [Joint], level: Int?) -> List<F64> {
  cosines = links.map(link => angles.sin_cos(link.twist).1)
  var found = links.map(link => F64(link.offset))
  if level is some(last) {
    found[last] = 0.0
    for at in reverse 0..last {
      found[at] = (found[at + 1] - links[at + 1].offset) / cosines[at]
    }
  }

  for at in (level else 0) + 1..links.size { found[at] += found[at - 1] * cosines[at - 1] }
  found
}

// The way from one axis's anchor to the next one's, in the frame that the joint turns, and then the
// twist. Anchors stay near the arm, so no huge offsets have to cancel as a pose is worked out.
pub data Link { length: F64, side: F64, rise: F64, sin_twist: F64, cos_twist: F64 }

// `lift` is how far the first anchor is along its axis.
pub data Anchored { lift: F64, links: List<Link> }

pub fn Anchored.new(links: [Joint]) -> Anchored {
  claim result.links.size == links.size

  link_heights = heights(links, links.find_where(link => parallelism(link) < 1.0))
  Anchored {
    lift: links[0].offset - link_heights[0],
    links: List.filled_by(links.size, at => {
      (sin_twist, cos_twist) = angles.sin_cos(links[at].twist)
      aside = link_heights[at] * sin_twist
      Link {
        length: links[at].length,
        side: aside * cos_twist,
        rise: aside * sin_twist,
        sin_twist,
        cos_twist,
      }
    }),
  }
}

pub fn Anchored.is_identical(self, other: Anchored) -> Bool {
  @lift.bits() == other.lift.bits()
    and @links.size == other.links.size
    and every at, link in @links { link.bits() == other.links[at].bits() }
}

fn Link.bits(self) -> [u64; 5] {
  [@length.bits(), @side.bits(), @rise.bits(), @sin_twist.bits(), @cos_twist.bits()]
}

// The distances from each anchor to the next, added up. Between parallel axes, that's the length.
fn stretched_length(links: [Joint], link_heights: [F64]) -> F64 {
  var length = 0.0
  for at, link in links {
    length += link.length.hypot(link_heights[at] * angles.sin_cos(link.twist).0)
  }

  length
}

// A run of parallel axes counts as one straight link. Only its net offset matters, since a
// description may share that among its joints in any way. The first run's only lifts the hand.
fn run_reach(run: [Joint], is_first: Bool) -> F64 {
  last = run.size - 1
  link_heights = heights(run, if is_first { last } else { none })
  length = stretched_length(run[..last], link_heights) + run[last].length.abs()
  length.hypot(link_heights[last])
}

// Adds up the runs. Where two axes are only partly parallel, the runs that go on past them and
// those that end there each get their share, so the reach doesn't jump at any twist.
pub fn reach(links: [Joint]) -> F64 {
  var total = 0.0
  for first in 0..links.size {
    var share = if first == 0 { 1.0 } else { 1.0 - parallelism(links[first - 1]) }
    for last in first..links.size {
      if share == 0.0 { break }
      going_on = share * parallelism(links[last])
      total += (share - going_on) * run_reach(links[first..last + 1], first == 0)
      share = going_on
    }

    // A run that the chain cuts short ends at an axis, with no offset along that.
    total += share * stretched_length(links[first..], heights(links[first..], none))
  }

  total
}
