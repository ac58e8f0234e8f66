// Splits joint space into cells. Cells and their corners are known by their numbers in a Lattice.
import ./angles { Angle, Configuration, Degrees, max_joints, units_per_degree }
import ./arm { Arm }
import ./lattice { Count, Lattice }

part proofs/grid

pub type Step = Angle where it > 0

// One joint's range. Its cells start at `min`, and the last is cut short at `max` if it has to be.
// A held joint's range is a single angle, so it has one cell, and its step doesn't matter.
pub data Axis { min: Angle, max: Angle, step: Step } where min <= max

pub fn Axis.is_held(self) -> Bool { @min == @max }

pub fn Axis.cell_count(self) -> Count {
  if @is_held() { 1 } else { (@max - @min).units.ceil_div(@step.units) }
}

// How many different ends each cell has. Since a held joint has one, it adds no poses to work out.
fn Axis.end_count(self) -> Count {
  if @is_held() { 1 } else { 2 }
}

fn Axis.corner_count(self) -> Count { @cell_count() - 1 + @end_count() }

// Cell n runs from edge n to edge n + 1.
pub fn Axis.edge(self, n: Int) -> Degrees {
  proved require 0 <= n <= @cell_count()

  claim @min <= result <= @max

  min(@min + @step * n, @max)
}

// The cells run from limit to limit. Only a held joint's has no width, and only the last may be
// less than a step.
pub proof fn cells_fill_the_range(axis: Axis, n: Int) {
  require 0 <= n < axis.cell_count()

  claim axis.edge(0) == axis.min and axis.edge(axis.cell_count()) == axis.max
  claim if axis.is_held() {
    axis.cell_count() == 1
  } else {
    0 < axis.edge(n + 1) - axis.edge(n) <= axis.step
  }

  claim n == axis.cell_count() - 1 or axis.edge(n + 1) - axis.edge(n) == axis.step
}

// No angle within the limits is left out, and none is in two cells.
pub proof fn each_angle_is_in_one_cell(axis: Axis, angle: Angle) {
  require axis.min <= angle < axis.max

  claim 0 <= (angle - axis.min).units / axis.step.units < axis.cell_count()
  claim every n in 0..axis.cell_count() {
    (axis.edge(n) <= angle < axis.edge(n + 1)) == (n == (angle - axis.min).units / axis.step.units)
  }
}

pub type Grid {
  pub readonly axes: List<Axis>,
  pub readonly cells: Lattice,
  pub readonly corners: Lattice,
  cell_corners: Lattice,  // the corners of any one cell

  // These count in a Degrees' own units, which floats hold exactly, so stepping never drifts.
  lowest: Configuration,
  highest: Configuration,
  step: Configuration,
} where axes.size <= max_joints, cells.counts.size == axes.size, corners.counts.size == axes.size
  claim every joint, axis in @axes { @cells.counts[joint] == axis.cell_count() }
  claim every joint, axis in @axes { @corners.counts[joint] == axis.corner_count() }
  claim @cell_corners.counts.size == @axes.size
  claim every joint, axis in @axes { @cell_corners.counts[joint] == axis.end_count() }
  claim every joint, axis in @axes {
    identical(@lowest.degrees[joint], F64(axis.min.units))
      and identical(@highest.degrees[joint], F64(axis.max.units))
      and identical(@step.degrees[joint], F64(axis.step.units))
  }

// The angle of each joint that's held. Joints are counted from 0.
pub type Holds = Map<Int, Angle>

pub fn are_within_limits(holds: Holds, arm: Arm) -> Bool {
  every at, angle in holds {
    0 <= at < arm.joints.size and arm.joints[at].min <= angle <= arm.joints[at].max
  }
}

// Returns none if there are too many corners to number.
pub fn Grid.of(arm: Arm, steps: [Step], holds: Holds = Map()) -> Grid? {
  require steps.size == arm.joints.size, are_within_limits(holds, arm)

  claim if result is some(grid) {
    grid.has_limits_of(arm, holds) and every i, step in steps { grid.axes[i].step == step }
  }

  axes = List.filled_by(steps.size, i => {
    if holds.get(i) is some(angle) {
      Axis { min: angle, max: angle, step: steps[i] }
    } else {
      Axis { min: arm.joints[i].min, max: arm.joints[i].max, step: steps[i] }
    }
  })

  Grid {
    axes,
    cells: try Lattice.of(axes.map(axis => axis.cell_count())),
    corners: try Lattice.of(axes.map(axis => axis.corner_count())),
    cell_corners: try Lattice.of(axes.map(axis => axis.end_count())),
    lowest: Configuration.of(axes, axis => F64(axis.min.units)),
    highest: Configuration.of(axes, axis => F64(axis.max.units)),
    step: Configuration.of(axes, axis => F64(axis.step.units)),
  }
}

// Whether each held joint is at its angle, within its limits, and each other joint spans its
// limits.
pub spec fn Grid.has_limits_of(self, arm: Arm, holds: Holds) -> Bool {
  @axes.size == arm.joints.size and every i, joint in arm.joints {
    if holds.get(i) is some(angle) {
      @axes[i].min == angle and @axes[i].max == angle and joint.min <= angle <= joint.max
    } else {
      @axes[i].min == joint.min and @axes[i].max == joint.max
    }
  }
}

pub fn Grid.is_identical(self, other: Grid) -> Bool {
  self == other
    and @lowest.is_identical(other.lowest)
    and @highest.is_identical(other.highest)
    and @step.is_identical(other.step)
}

// The angles at which a cell begins and ends on one joint.
pub fn Grid.span(self, cell: Int, joint: Int) -> (Degrees, Degrees) {
  require cell >= 0, 0 <= joint < @axes.size

  claim @axes[joint].min <= result.0 <= result.1 <= @axes[joint].max
  claim result.0 < result.1 or @axes[joint].is_held()

  place = @cells.place(cell, joint)
  (@axes[joint].edge(place), @axes[joint].edge(place + 1))
}

// The corner of a cell at which every angle is lowest.
pub fn Grid.first_corner(self, cell: Int) -> Int {
  claim result == @first_corner_of(cell)

  @cells.number_in(@corners, cell)
}

// What to add to a cell's first corner to get each of its corners, in ascending order.
pub fn Grid.corner_offsets(self) -> List<Int> {
  claim @are_corner_offsets(result)

  List.filled_by(@cell_corners.size(), n => @cell_corners.number_in(@corners, n))
}

// Whether a corner is at one end or the other of a cell, on every joint.
pub spec fn Grid.is_corner_of(self, corner: Int, cell: Int) -> Bool {
  @corners.has(corner) and every joint in 0..@axes.size {
    0 <= @corners.place_of(corner, joint) - @cells.place_of(cell, joint) <= 1
  }
}

pub spec fn Grid.first_corner_of(self, cell: Int) -> Int {
  opaque
  @corners.number_of(@cells.places_of(cell))
}

pub spec fn Grid.are_corner_offsets(self, offsets: [Int]) -> Bool {
  opaque
  offsets.size == @cell_corners.size()
    and every n, offset in offsets { offset == @corners.number_of(@cell_corners.places_of(n)) }
}

// The offsets lead to all of a cell's corners, and to no others.
pub proof fn offsets_lead_to_corners(grid: Grid, offsets: [Int], cell: Int) {
  require grid.are_corner_offsets(offsets), cell >= 0

  claim every offset in offsets { grid.is_corner_of(grid.first_corner_of(cell) + offset, cell) }
  claim every corner: Int {
    if grid.is_corner_of(corner, cell) {
      any offset in offsets { corner == grid.first_corner_of(cell) + offset }
    }
  } by {
    corner_has_an_offset(grid, offsets, cell, corner)
  }

  prove every n, offset in offsets {
    grid.is_corner_of(grid.first_corner_of(cell) + offset, cell)
  } by {
    offset_moves_places(grid, offsets, cell, n)
  }
}

pub proof fn offsets_ascend(grid: Grid, offsets: [Int]) {
  require grid.are_corner_offsets(offsets)

  claim offsets.size > 0
  claim every offset in offsets { offset >= 0 }
  claim every j in 0..offsets.size {
    every i in 0..j { offsets[i] < offsets[j] }
  }

  prove every n in 0..offsets.size { offsets[n] >= 0 } by {
    lattice.every_point_is_numbered(grid.corners, grid.cell_corners.places_of(n))
  }

  prove every j in 0..offsets.size {
    every i in 0..j { offsets[i] < offsets[j] }
  } by {
    lattice.order_is_kept(grid.cell_corners, grid.corners, i, j)
  }
}

pub proof fn first_corners_ascend(grid: Grid, a: Int, b: Int) {
  require grid.cells.has(a), grid.cells.has(b), a <= b

  claim grid.first_corner_of(a) <= grid.first_corner_of(b)

  if a < b { lattice.order_is_kept(grid.cells, grid.corners, a, b) }
}

// At a cell's corner, each joint is at one end of the span that's listed for the cell.
pub proof fn corners_are_at_the_ends_of_spans(grid: Grid, cell: Int, corner: Int, joint: Int) {
  require cell >= 0, grid.is_corner_of(corner, cell), 0 <= joint < grid.axes.size

  claim grid.corner_angle(corner, joint) == grid.span(cell, joint).0
    or grid.corner_angle(corner, joint) == grid.span(cell, joint).1
}

pub fn Grid.corner_angle(self, corner: Int, joint: Int) -> Degrees {
  @axes[joint].edge(@corners.place(corner, joint))
}

pub fn Grid.pose_at(self, corner: Int) -> Configuration {
  require corner >= 0

  claim never panics
  claim every joint in 0..@axes.size {
    is_near(result.degrees[joint], @corner_angle(corner, joint))
  }

  // A held joint's angle is its exact one, rounded once, with no error from stepping.
  claim every joint, axis in @axes {
    if axis.is_held() { result.degrees[joint] == F64(axis.min.units) / 1e6 }
  }

  places = Configuration.filled_by(@axes.size, joint => F64(@corners.place(corner, joint)))
  pose = (@lowest + @step * places).at_most(@highest) / units_per_degree
  prove every joint in 0..@axes.size {
    identical(pose.degrees[joint], stepped(@axes[joint], @corners.place_of(corner, joint)))
  }

  prove every joint in 0..@axes.size {
    is_near(pose.degrees[joint], @corner_angle(corner, joint))
  } by {
    stepping_is_accurate(@axes[joint], @corners.place_of(corner, joint))
  }

  pose
}

// The prover allows for rounding at each step. A test shows that only the last step rounds.
spec fn is_near(degrees: F64, angle: Degrees) -> Bool {
  (degrees - F64(angle.units) / 1e6).abs() <= 1e-8
}
