import tasks
import ./kinematics { Kinematics }
import ./model { SmallArm }
import ./samples { arm_spanning, one_degree_grid }
import ./verdict { Reason }

fn check_slice(small: SmallArm, expected: [SingularCell], slice: Slice) {
  found = survey(small.space(), slice)
  expect found.cells == expected.filter(cell => slice.start <= cell.number < slice.end)
}

test "any slice of any arm has the model's singular cells" (drawn: SmallArm, a: Size, b: Size) {
  small = each(drawn.released(), drawn)
  count = small.grid().cells.size()
  slice = Slice { start: min(a % count, b % count), end: max(a % count, b % count) + 1 }
  expected = small.singular_cells()
  check_slice(small, expected, slice)
  check_slice(small, expected, Slice { start: 0, end: count })
}

test "slices that cross rows and layers have the model's singular cells" {
  small = model.elbow()
  expected = small.singular_cells()
  expect expected.size < 75
    and Reason.all.all(reason => expected.any(cell => cell.reason == reason))

  for start in 0..75 {
    for size in [1, 2, 4, 16, 31] {
      check_slice(small, expected, Slice { start, end: min(start + size, 75) })
    }
  }
}

test "a table works out only the corners that its piece needs, each once" {
  small = model.elbow()
  expect corners_kept(small, Slice { start: 40, end: 41 }) == 8
  expect corners_kept(small, Slice { start: 0, end: 75 }) == small.grid().corners.size()
}

test "a held joint needs half the corners that one wide cell does" {
  var wide = model.elbow(), held = model.elbow()
  wide.joints[0].step = 130
  held.joints[0].hold = 5
  expect corners_kept(wide, Slice { start: 0, end: 25 }) == 72
  expect corners_kept(held, Slice { start: 0, end: 25 }) == 36
}

test "a table has the size that's foreseen for it" (drawn: SmallArm, a: Size, b: Size) {
  small = each(drawn.released(), drawn)
  grid = small.grid()
  start = a % grid.cells.size()
  piece = Slice { start, end: start + b % (grid.cells.size() - start) + 1 }
  width = grid.first_corner(piece.end - 1) + 1 - grid.first_corner(start)
  expect corners_kept(small, piece) == table_size(grid.corner_offsets(), width)
}

fn corners_kept(small: SmallArm, piece: Slice) -> Int {
  CornerTable(small.space(), piece).values.size
}

type CountChoice = Int where 0 <= it < 6
type GridShape = List<CountChoice> where 2 <= it.size <= 8
type FewCells = Int where 0 <= it <= 6
const cell_counts = [1, 1, 2, 3, 1000, 300_000]

// The slice runs across the start of a row, a layer or a larger part of the grid.
test "a few cells take little memory, wherever they are in any grid" (
  shape: GridShape,
  part: Size,
  before: FewCells,
  after: FewCells,
) {
  robot = arm_spanning(shape.map(choice => cell_counts[choice]), twist: 90)
  grid = one_degree_grid(robot) else return
  space = JointSpace { arm: Kinematics(robot, :moving), grid, threshold: 1e9 }
  stride = grid.cells.strides[each(0..shape.size)]
  middle = (part + 1) % (grid.cells.size() / stride) * stride
  slice = Slice { start: max(middle - before, 0), end: min(middle + after + 1, grid.cells.size()) }
  found = tasks.isolated(limits: tasks.Limits { memory: 1 << 20 }, () => survey(space, slice).cells)
  expect found.map(cell => cell.number)
    == List.filled_by(slice.end - slice.start, n => slice.start + n)
}
