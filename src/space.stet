// What a sweep is asked, and the rules for its answer. The rules mention no slices, tasks or
// tables, and share no code with the functions that are proved to follow them.
import ./grid { Grid }
import ./kinematics { Kinematics }
import ./resolution { Threshold }
import ./verdict { Magnitude, Reason }

// An arm's joint space, split into cells. These are all that the map depends on.
pub data JointSpace { arm: Kinematics, grid: Grid, threshold: Threshold }

// `smallest` is the smallest magnitude at any of its corners. `named_corner` is the number in the
// grid of the first that ties with it.
pub data SingularCell { number: Int, reason: Reason, named_corner: Int, smallest: Magnitude }

pub fn JointSpace.is_identical(self, other: JointSpace) -> Bool {
  claim if result { identical(self, other) }

  @arm.is_identical(other.arm) and @grid.is_identical(other.grid) and @threshold == other.threshold
}

pub spec fn JointSpace.determinant(self, corner: Int) -> F64 {
  if @grid.corners.has(corner) { @arm.determinant(@grid.pose_at(corner)) } else { 0.0 }
}

pub spec fn JointSpace.changes_sign(self, cell: Int) -> Bool {
  (any corner: Int {
    @grid.is_corner_of(corner, cell) and @determinant(corner) < 0.0
  })
    and (any corner: Int {
      @grid.is_corner_of(corner, cell) and @determinant(corner) > 0.0
    })
}

// A magnitude that's within the resolution of the threshold counts as equal to it, unless it's 0.
pub spec fn JointSpace.is_below_threshold(self, cell: Int) -> Bool {
  any corner: Int {
    @grid.is_corner_of(corner, cell)
      and (@determinant(corner) == 0.0 or @determinant(corner).abs() < @threshold - @arm.resolution)
  }
}

pub spec fn JointSpace.is_singular(self, cell: Int) -> Bool {
  opaque
  @changes_sign(cell) or @is_below_threshold(cell)
}

// Whether a cell has the right reason and smallest magnitude, and names the first of its corners
// that are within the resolution of that.
pub spec fn JointSpace.describes(self, cell: SingularCell) -> Bool {
  opaque
  (cell.reason is :below_threshold) == @is_below_threshold(cell.number)
    and @grid.is_corner_of(cell.named_corner, cell.number)
    and @determinant(cell.named_corner).abs() <= cell.smallest + @arm.resolution
    and (any corner: Int {
      @grid.is_corner_of(corner, cell.number)
        and identical(cell.smallest, @determinant(corner).abs())
    })
    and every corner: Int {
      if @grid.is_corner_of(corner, cell.number) {
        cell.smallest <= @determinant(corner).abs()
          and (cell.named_corner <= corner
            or @determinant(corner).abs() > cell.smallest + @arm.resolution)
      }
    }
}

pub spec fn is_ascending(cells: [SingularCell]) -> Bool {
  every i, a in cells {
    every j, b in cells {
      if i < j { a.number < b.number }
    }
  }
}

// Whether `cells` has each singular cell from `start` up to `end` once, in order, and no others.
pub spec fn JointSpace.lists(self, cells: [SingularCell], start: Int, end: Int) -> Bool {
  is_ascending(cells)
    and (every cell in cells {
      start <= cell.number < end and @is_singular(cell.number) and @describes(cell)
    })
    and every number in start..end {
      if @is_singular(number) {
        any cell in cells { cell.number == number }
      }
    }
}

// The rules allow just one map, so it can't depend on how the work was divided or ordered.
pub proof fn there_is_one_map(space: JointSpace, a: [SingularCell], b: [SingularCell], end: Int) {
  require space.lists(a, 0, end), space.lists(b, 0, end)

  claim identical(a, b)
}
