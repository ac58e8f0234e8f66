// A sweeping task's job: finding the singular cells of one slice.
import ./grid { Grid }
import ./slices { Slice }
import ./space { JointSpace, SingularCell }
import ./verdict { Determinant }

pub type Findings {
  pub readonly space: JointSpace,
  pub readonly slice: Slice,
  pub readonly cells: List<SingularCell>,
}
  claim @space.lists(@cells, @slice.start, @slice.end)

pub fn survey(space: JointSpace, slice: Slice) -> Findings {
  require slice.end <= space.grid.cells.size()

  claim identical(result.space, space) and result.slice == slice

  // Each of the slice's cells is judged once, and no other is.
  claim before CornerTable.judge(_, _, number) {
    number == slice.start + CornerTable.judge.calls.size
  }

  claim CornerTable.judge.calls.size == slice.end - slice.start

  var table = CornerTable(space, first_piece(space.grid, slice))
  var cells = List<SingularCell>()
  for number in slice.start..slice.end {
    // The cells before this one are listed as the rules say.
    invariant space.lists(cells, slice.start, number)

    if number == table.piece.end {
      table = CornerTable(space, first_piece(space.grid, Slice { start: number, end: slice.end }))
    }

    cells.push(table.judge(space, number) else continue)
  }

  Findings { space, slice, cells }
}

// 4 MB of determinants, which is enough for a whole slice of most grids.
const max_table_size = 1 << 19

// The start of a slice, cut short until its table is small, and has no more values than its cells
// have corners. Where cells pass from one layer into the next, their window has a whole layer of
// corners between them, so a piece ends there unless that's cheap.
fn first_piece(grid: Grid, slice: Slice) -> Slice {
  proved require slice.end <= grid.cells.size()

  claim result.start == slice.start and result.end <= slice.end

  offsets = grid.corner_offsets()
  first = grid.first_corner(slice.start)
  var count = slice.end - slice.start
  while count > 1 {
    size = table_size(offsets, grid.first_corner(slice.start + count - 1) + 1 - first)
    if size <= max_table_size and size.ceil_div(offsets.size) <= count { break }
    count /= 2
  }

  Slice { start: slice.start, end: slice.start + count }
}

// Each window adds the corners that it doesn't share with the one before.
fn table_size(offsets: [Int], width: Int) -> Int {
  var size = width
  for n in 1..offsets.size { size += min(width, offsets[n] - offsets[n - 1]) }
  size
}

// The determinants at the corners of one piece of a slice. Its cells share corners, and the table
// works each out once. A corner that two pieces share is worked out for both.
//
// The cells' first corners lie in one window of corner numbers, which begins at `first`. Their
// other corners lie in copies of that window, moved by each of the `offsets`. Windows that overlap
// share their values, and the corners between windows are left out.
type CornerTable {
  piece: Slice,
  first: Int,
  offsets: List<Int>,
  window_starts: List<Int>,  // in `values`, for each offset
  values: List<Determinant>,
}

// Whether `values` has the determinants from corner `from` up to corner `to`, beginning at `start`.
spec fn has_window(
  space: JointSpace,
  values: [Determinant],
  start: Int,
  from: Int,
  to: Int,
) -> Bool {
  0 <= start and start + to - from <= values.size and every at in start..start + to - from {
    identical(values[at], space.determinant(from + at - start))
  }
}

spec fn CornerTable.is_for(self, space: JointSpace) -> Bool {
  last = space.grid.first_corner_of(@piece.end - 1)
  @piece.end <= space.grid.cells.size()
    and @first == space.grid.first_corner_of(@piece.start)
    and space.grid.are_corner_offsets(@offsets)
    and @window_starts.size == @offsets.size
    and every n, start in @window_starts {
      has_window(space, @values, start, @first + @offsets[n], last + @offsets[n] + 1)
    }
}

fn CornerTable.new(space: JointSpace, piece: Slice) -> CornerTable {
  proved require piece.end <= space.grid.cells.size()

  claim result.piece == piece and result.is_for(space)

  first = space.grid.first_corner(piece.start)
  last = space.grid.first_corner(piece.end - 1)
  offsets = space.grid.corner_offsets()
  proof grid.offsets_ascend(space.grid, offsets)
  proof grid.offsets_lead_to_corners(space.grid, offsets, piece.end - 1)
  proof grid.first_corners_ascend(space.grid, piece.start, piece.end - 1)  // No window is empty.

  var window_starts = List<Int>(), values = List<Determinant>(), next_corner = first
  for n, offset in offsets {
    invariant window_starts.size == n

    // `values` ends with the window before this one, so any corners that they share are its last.
    invariant next_corner == if n == 0 { first } else { last + offsets[n - 1] + 1 }

    // That window runs to the very end of `values`.
    invariant n == 0 or window_starts[n - 1] + last + 1 - first == values.size

    next_corner = max(next_corner, first + offset)
    shared_count = next_corner - (first + offset)
    start = values.size - shared_count
    while next_corner <= last + offset {
      invariant start + next_corner - (first + offset) == values.size
      invariant has_window(space, values, start, first + offset, next_corner)
      invariant every done, earlier in window_starts {
        has_window(space, values, earlier, first + offsets[done], last + offsets[done] + 1)
      }

      values.push(space.arm.determinant(space.grid.pose_at(next_corner)))
      next_corner += 1
    }

    window_starts.push(start)
  }

  CornerTable { piece, first, offsets, window_starts, values }
}

// Returns none if the cell isn't singular.
fn CornerTable.judge(self, space: JointSpace, number: Int) -> SingularCell? {
  proved require @is_for(space), @piece.start <= number < @piece.end

  claim (result is not none) == space.is_singular(number)
  claim if result is some(cell) { cell.number == number and space.describes(cell) }

  first_corner = space.grid.first_corner(number)

  // The cell's first corner is inside the window, so each of its corners is in the table.
  proof grid.first_corners_ascend(space.grid, @piece.start, number)

  // This is the window's other end.
  proof grid.first_corners_ascend(space.grid, number, @piece.end - 1)
  corners = @window_starts.map(start => @values[start + (first_corner - @first)])
  prove every n, offset in @offsets {
    identical(corners[n], space.determinant(first_corner + offset))
  }

  proof grid.offsets_ascend(space.grid, @offsets)
  proof grid.offsets_lead_to_corners(space.grid, @offsets, number)
  prove verdict.changes_sign(corners) == space.changes_sign(number)
  prove (any value in corners {
    verdict.is_below(value, space.threshold, space.arm.resolution)
  }) == space.is_below_threshold(number)

  found = try verdict.judge(corners, space.threshold, space.arm.resolution)
  SingularCell {
    number,
    reason: found.reason,
    named_corner: first_corner + @offsets[found.named_corner],
    smallest: found.smallest,
  }
}
