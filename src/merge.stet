// Merges the slices' findings, which may arrive in any order, into one map.
import ./slices { Slicing }
import ./space { JointSpace, SingularCell }
import ./survey { Findings }

// The singular cells of a whole grid. No cell is listed twice, and none is outside the grid.
pub type SingularMap { pub readonly cell_count: Int, pub readonly cells: List<SingularCell> }
  claim space.is_ascending(@cells)
  claim every cell in @cells { 0 <= cell.number < @cell_count }

pub fn SingularMap.new(cell_count: Int, take cells: List<SingularCell>) -> SingularMap {
  proved require space.is_ascending(cells)
  proved require every cell in cells { 0 <= cell.number < cell_count }

  SingularMap { cell_count, cells }
}

// A cell's position in `cells`, or none if it isn't singular.
pub fn SingularMap.find(self, number: Int) -> Size? {
  claim if result is some(at) { at < @cells.size and @cells[at].number == number }
  claim every at, cell in @cells {
    if cell.number == number { result == at }
  }

  at = @cells.partition_point(cell => cell.number < number)
  if at < @cells.size and @cells[at].number == number { at } else { none }
}

pub type Merger {
  pub readonly space: JointSpace,
  slicing: Slicing,
  arrived: Map<Int, List<SingularCell>>,
}
  claim @slicing.cell_count == @space.grid.cells.size()
  claim every n, cells in @arrived {
    0 <= n < @slicing.slice_count()
      and @space.lists(cells, @slicing.slice(n).start, @slicing.slice(n).end)
  }

pub fn Merger.new(space: JointSpace, slicing: Slicing) -> Merger {
  require slicing.cell_count == space.grid.cells.size()

  Merger { space, slicing, arrived: Map() }
}

// Takes the findings for slice n, which mustn't have arrived before.
pub fn Merger.add(edit self, n: Int, take findings: Findings) {
  require 0 <= n < @slicing.slice_count(), findings.slice == @slicing.slice(n)
  require not @arrived.has(n)

  // A proof can't follow findings through a mailbox, so it relies on this test.
  require findings.space.is_identical(@space)

  claim @slicing == old @slicing and identical(@space, old @space)
  claim @arrived.has(n) and identical(@cells_of(n), (old findings).cells[..])
  claim every other: Int {
    other == n
      or (@arrived.has(other) == (old @arrived).has(other)
        and identical(@cells_of(other), (old self).cells_of(other)))
  }

  @arrived.put(n, findings.cells)
}

spec fn Merger.cells_of(self, n: Int) -> [SingularCell] {
  if @arrived.get(n) is some(cells) { cells } else { [] }
}

// Returns none if a slice is missing, so part of a map can't pass for the whole.
pub fn Merger.finish(self) -> SingularMap? {
  claim (result is not none) == every n in 0..@slicing.slice_count() { @arrived.has(n) }

  // `space.there_is_one_map` shows that this fixes the map, in whatever order the slices arrived.
  claim if result is some(map) {
    map.cell_count == @slicing.cell_count and @space.lists(map.cells, 0, map.cell_count)
  }

  var cells = List<SingularCell>()
  for n in 0..@slicing.slice_count() {
    // The cells so far all come before slice n, so adding its cells keeps the list ascending.
    invariant @space.lists(cells, 0, min(n * @slicing.cells_per_slice, @slicing.cell_count))

    found = try @arrived.get(n)
    cells.extend(found)
  }

  SingularMap(@slicing.cell_count, cells)
}
