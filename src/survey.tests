import ./model { SmallArm }
import ./verdict { Reason }

fn check_slice(small: SmallArm, expected: [SingularCell], slice: Slice) {
  found = survey(small.space(), slice)
  expect found.cells == expected.filter(cell => slice.start <= cell.number < slice.end)
}

test "any slice of any arm has the model's singular cells" (drawn: SmallArm, a: Size, b: Size) {
  small = each(drawn.released(), drawn)
  count = small.grid().cells.size()
  slice = Slice { start: min(a % count, b % count), end: max(a % count, b % count) + 1 }
  expected = small.singular_cells()
  check_slice(small, expected, slice)
  check_slice(small, expected, Slice { start: 0, end: count })
}

test "slices that cross rows and layers have the model's singular cells" {
  small = model.elbow()
  expected = small.singular_cells()
  expect expected.size < 75
    and Reason.all.all(reason => expected.any(cell => cell.reason == reason))

  for start in 0..75 {
    for size in [1, 2, 4, 16, 31] {
      check_slice(small, expected, Slice { start, end: min(start + size, 75) })
    }
  }
}

test "a slice works out only the corners that it needs, each once" {
  small = model.elbow()
  expect table_size(small, Slice { start: 40, end: 41 }) == 8
  expect table_size(small, Slice { start: 0, end: 75 }) == small.grid().corners.size()
}

test "a held joint needs half the corners that one wide cell does" {
  var wide = model.elbow(), held = model.elbow()
  wide.joints[0].step = 130
  held.joints[0].hold = 5
  expect table_size(wide, Slice { start: 0, end: 25 }) == 72
  expect table_size(held, Slice { start: 0, end: 25 }) == 36
}

fn table_size(small: SmallArm, slice: Slice) -> Int {
  CornerTable(small.space(), slice).values.size
}
