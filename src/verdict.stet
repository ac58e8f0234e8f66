// The rule for whether a cell is singular.
import ./resolution { Resolution, Threshold, is_below_threshold, ties_with_smallest }

pub type Determinant = F64 where it.is_finite()
pub type Magnitude = F64 where it >= 0.0

// Why a cell is singular. If both reasons hold, the threshold is given.
pub table Reason  | label: Str {
  changes_sign    | "changes sign"
  below_threshold | "below threshold"
}

// `smallest` is the corners' smallest magnitude. `named_corner` is the position among them of the
// first that ties with it.
pub data Verdict { reason: Reason, named_corner: Size, smallest: Magnitude }

pub spec fn changes_sign(corners: [Determinant]) -> Bool {
  (any corner in corners { corner < 0.0 }) and (any corner in corners { corner > 0.0 })
}

// 0 is below every threshold, even one that's finer than the resolution.
pub spec fn is_below(value: F64, threshold: Threshold, resolution: Resolution) -> Bool {
  value == 0.0 or value.abs() < threshold - resolution
}

pub spec fn is_singular(
  corners: [Determinant],
  threshold: Threshold,
  resolution: Resolution,
) -> Bool {
  changes_sign(corners) or any corner in corners { is_below(corner, threshold, resolution) }
}

// Judges a cell by the determinants at its corners. Returns none if it isn't singular.
pub fn judge(corners: [Determinant], threshold: Threshold, resolution: Resolution) -> Verdict? {
  require corners.size > 0

  claim (result is not none) == is_singular(corners, threshold, resolution)
  claim if result is some(verdict) {
    (verdict.reason is :below_threshold) == is_below(verdict.smallest, threshold, resolution)
      and verdict.named_corner < corners.size
      and (any corner in corners { identical(verdict.smallest, corner.abs()) })
      and (every corner in corners { verdict.smallest <= corner.abs() })
      and corners[verdict.named_corner].abs() <= verdict.smallest + resolution
      and every at in 0..verdict.named_corner { corners[at].abs() > verdict.smallest + resolution }
  }

  // A cell that's called clear has every corner well to one side of 0, and none at it.
  claim if result is none {
    (every corner in corners { corner > 0.0 and corner >= threshold - resolution })
      or (every corner in corners { corner < 0.0 and -corner >= threshold - resolution })
  }

  var smallest = corners[0].abs()
  for corner in corners {
    if corner.abs() < smallest { smallest = corner.abs() }
  }

  reason: Reason = if is_below_threshold(smallest, threshold, resolution) {
    :below_threshold
  } else if corners.any(corner => corner < 0.0) and corners.any(corner => corner > 0.0) {
    :changes_sign
  } else {
    return none
  }

  first_tie = corners.find_where(corner => ties_with_smallest(corner.abs(), smallest, resolution))
  Verdict { reason, named_corner: first_tie else panic("the smallest ties with itself"), smallest }
}
