import ./grid { Step }
import ./model
import ./regions
import ./samples { arm_spanning, one_degree_grid }

// The picture of these singular cells, in a grid of one-degree cells.
fn picture_of(counts: [Int], numbers: [Int], view: View, listed_count: Size? = none) -> Text {
  grid = one_degree_grid(arm_spanning(counts)) else panic("it's small")
  picture_in(grid, numbers, view, listed_count)
}

fn picture_in(grid: Grid, numbers: [Int], view: View, listed_count: Size? = none) -> Text {
  cells = numbers.map(number => {
    SingularCell { number, reason: :changes_sign, named_corner: 0, smallest: 0.0 }
  })

  found = regions.group(model.map_of(grid.cells.size(), cells), grid.cells)
  draw(grid, found, listed_count else found.size, view)
}

// The picture's rows from the top down.
fn rows_of(counts: [Int], numbers: [Int], view: View, listed_count: Size? = none) -> List<Text> {
  picture = picture_of(counts, numbers, view, listed_count)
  picture.lines().filter_map(line => Text(try line.split('|').get(1)))
}

const first_two = View { across: 0, up: 1 }

test "the first joint of a view runs across, and the second runs up" {
  expect rows_of([64, 2], [1], first_two) == [".".repeat(64), ".1" + ".".repeat(62)]
  expect rows_of([2, 64], [1], View { across: 1, up: 0 }) == ["1" + ".".repeat(63), ".".repeat(64)]
}

test "a few cells are widened to fill the picture" {
  expect rows_of([3, 1], [2], first_two) == [".".repeat(42) + "1".repeat(21)]
}

test "regions that lie behind one another, and those after the ninth, have marks of their own" {
  expect rows_of([1, 1, 3], [0, 2], first_two) == ["*".repeat(64)]
  expect rows_of([64, 1], List.filled_by(11, n => 2 * n), first_two)
    == ["1.2.3.4.5.6.7.8.9.#.#" + ".".repeat(43)]
}

test "a region that isn't listed has no number, and isn't shown as clear" {
  specks = List.filled_by(11, n => 2 * n)
  rest = ".".repeat(43)
  expect rows_of([64, 1], specks, first_two, listed_count: 0) == ["#.#.#.#.#.#.#.#.#.#.#" + rest]
  expect rows_of([64, 1], specks, first_two, listed_count: 2) == ["1.2.#.#.#.#.#.#.#.#.#" + rest]
  expect rows_of([64, 1], specks, first_two, listed_count: 10) == ["1.2.3.4.5.6.7.8.9.#.#" + rest]
}

test "a region that isn't listed still counts as one of several" {
  expect rows_of([1, 1, 3], [0, 2], first_two, listed_count: each(0..2)) == ["*".repeat(64)]
}

test "a row of several cells is labeled with the angle at which its first one starts" {
  lines = picture_of([1, 101], [54], first_two).lines().map(line => Text(line))
  rows = lines.filter(line => line.contains("|")).reversed()
  expect rows.map(row => copy row.first_bytes(3)) == List.filled_by(21, n => "{5 * n}".pad_start(3))
  expect rows.filter(row => row.contains("|1")).map(row => row.first_bytes(3)) == [" 50"]
  expect lines[2].starts_with("101 +-")
}

type LongSide = Int where 1 <= it <= 500

test "one singular cell always shows, near its place in the picture" (
  wide: LongSide,
  high: LongSide,
  deep: LongSide,
  pick: Size,
) {
  number = pick % (wide * high * deep)
  rows = rows_of([wide, high, deep], [number], first_two).reversed()
  expect rows.size <= 24 and rows.all(row => row.size <= 64)
  expect rows.count(row => row.contains("1")) == 1

  row = rows.find_where(each => each.contains("1")) else panic("it was counted")
  column = rows[row].find('1') else panic("it was counted")
  expect (row - number / wide % high * rows.size / high).abs() <= 1
  expect (column - number % wide * rows[row].size / wide).abs() <= 1
}

// This reads the picture as a user has to, in proportion between the labels at its two ends.
test "a singular cell is drawn over its own angles, to within a character" (
  range: LongSide,
  step: LongSide,
  pick: Size,
) {
  grid = Grid.of(arm_spanning([range, range]), [Step(step), Step(range)]) else panic("it's small")
  cell = pick % grid.cells.size()
  picture = picture_in(grid, [cell], first_two)
  row = picture.split('|').get(1) else panic("there's a row")

  start = row.find('1') else panic("the cell is drawn")
  end = start + row.count("1")
  low = F64(cell * step * row.size) / F64(range)
  high = F64(min((cell + 1) * step, range) * row.size) / F64(range)
  expect F64(start) <= low + 1.0 and high - 1.0 <= F64(end)
  expect F64(end - start) <= high - low + 1.0
}
