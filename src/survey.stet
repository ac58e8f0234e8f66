// A sweeping task's job: finding the singular cells of one slice.
import ./grid { Grid }
import ./kinematics { Kinematics }
import ./slices { Slice }
import ./verdict { Determinant, Magnitude, Reason, Threshold }

// `corner` is the one whose determinant has the smallest magnitude, which is `smallest`.
pub data SingularCell { number: Int, reason: Reason, corner: Int, smallest: Magnitude }

pub spec fn is_ascending(cells: [SingularCell]) -> Bool {
  every i, a in cells {
    every j, b in cells {
      if i < j { a.number < b.number }
    }
  }
}

pub type Findings { pub readonly slice: Slice, pub readonly cells: List<SingularCell> }
  claim is_ascending(@cells)
  claim every cell in @cells { @slice.start <= cell.number < @slice.end }

pub fn survey(arm: Kinematics, grid: Grid, threshold: Threshold, slice: Slice) -> Findings {
  claim result.slice == slice

  CornerTable(arm, grid, slice).findings(grid, threshold)
}

// The determinants at a slice's corners. Cells share corners, so each is worked out just once.
//
// The cells' first corners lie in one window of corner numbers, which begins at `first`. Their
// other corners lie in copies of that window, moved by each of the `offsets`. Windows that overlap
// share their values, and the corners between windows are left out, so the table's size depends on
// the slice's and not on the grid's.
type CornerTable {
  slice: Slice,
  first: Int,
  offsets: List<Int>,
  window_starts: List<Int>,  // in `values`, for each offset
  values: List<Determinant>,
}

fn CornerTable.new(arm: Kinematics, grid: Grid, slice: Slice) -> CornerTable {
  first = grid.first_corner(slice.start)
  last = grid.first_corner(slice.end - 1)
  offsets = grid.corner_offsets()

  var window_starts = List<Int>(), values = List<Determinant>(), next_corner = first
  for offset in offsets {
    next_corner = max(next_corner, first + offset)
    shared_count = next_corner - (first + offset)
    window_starts.push(values.size - shared_count)
    while next_corner <= last + offset {
      values.push(arm.determinant(grid.pose_at(next_corner)))
      next_corner += 1
    }
  }

  CornerTable { slice, first, offsets, window_starts, values }
}

fn CornerTable.determinants(self, grid: Grid, cell: Int) -> List<Determinant> {
  into_window = grid.first_corner(cell) - @first
  @window_starts.map(start => @values[start + into_window])
}

fn CornerTable.findings(self, grid: Grid, threshold: Threshold) -> Findings {
  claim result.slice == @slice
  claim every number in @slice.start..@slice.end {
    result.cells.any(cell => cell.number == number)
      == verdict.is_singular(@determinants(grid, number), threshold)
  }

  var cells = List<SingularCell>()
  for number in @slice.start..@slice.end {
    invariant every cell in cells { @slice.start <= cell.number < number }

    found = verdict.judge(@determinants(grid, number), threshold) else continue
    cells.push(SingularCell {
      number,
      reason: found.reason,
      corner: grid.first_corner(number) + @offsets[found.nearest],
      smallest: found.smallest,
    })
  }

  Findings { slice: @slice, cells }
}
