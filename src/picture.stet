// A coarse picture of the regions over two joints, looking through all the others.
import ./angles { Degrees }
import ./grid { Axis, Grid }
import ./lattice { Count }
import ./regions { Region }
import ./report
import ./space { SingularCell }

part proofs/picture

const max_columns = 64
const max_rows = 24

// The joints that the picture is over, counted from 0.
pub data View { across: Size, up: Size } where across != up

// What a block of cells holds. Regions are counted from 1, as in the report.
type Mark = clear | region(Int) | several

fn Mark.with_region(self, number: Int) -> Mark {
  if self == :clear or self == :region(number) { :region(number) } else { :several }
}

fn Mark.symbol(self, listed_count: Size) -> Text {
  claim (result == ".") == (self is :clear)

  // The only number that's ever shown is that of the block's own region, and only if it's listed.
  claim result == "."
    or result == "#"
    or result == "*"
    or (self is :region(number) and number <= listed_count and result == "{number}")

  match self {
    :clear => "."
    :region(number) => if number <= min(listed_count, 9) { "{number}" } else { "#" }
    :several => "*"
  }
}

// Gathers one joint's cells into the picture's rows or columns.
type Blocks { joint: Size, axis: Axis, cells_each: Count, count: Count }
  // Every cell is in a block, and no block is empty.
  claim (@count - 1) * @cells_each < @axis.cell_count() <= @count * @cells_each

fn Blocks.new(grid: Grid, joint: Size, max_count: Count) -> Blocks {
  claim result.joint == joint and result.axis == grid.axes[joint] and result.count <= max_count

  axis = grid.axes[joint]
  cells_each = axis.cell_count().ceil_div(max_count)
  Blocks { joint, axis, cells_each, count: axis.cell_count().ceil_div(cells_each) }
}

fn Blocks.holding(self, grid: Grid, cell: Int) -> Int {
  grid.cells.place(cell, @joint) / @cells_each
}

// The angle that divides this block's cells, and those beyond it, from the ones before it.
fn Blocks.start(self, block: Int) -> Degrees {
  require 0 <= block < @count

  claim every n in 0..@axis.cell_count() {
    if n / @cells_each < block { @axis.edge(n + 1) <= result } else { result <= @axis.edge(n) }
  }

  claim @axis.min <= result

  @axis.edge(block * @cells_each)
}

fn Blocks.extent(self, block: Int) -> Degrees {
  end = if block + 1 == @count { @axis.max } else { @start(block + 1) }
  end - @start(block)
}

// How many characters each column takes. Only the picture's ends are labeled, so a last block
// that's cut short has to be narrower, or the others would be drawn at the wrong angles.
fn Blocks.widths(self) -> List<Int> {
  full_width = max_columns / @count
  List.filled_by(@count, block => (full_width * @extent(block).units).ceil_div(@extent(0).units))
}

spec fn Blocks.block_of(self, grid: Grid, cell: Int) -> Int {
  grid.cells.place_of(cell, @joint) / @cells_each
}

spec fn Blocks.covers(self, grid: Grid, cell: Int) -> Bool { 0 <= @block_of(grid, cell) < @count }

// One block of the picture.
spec data Spot { rows: Blocks, row: Int, columns: Blocks, column: Int }

spec fn Spot.has_any(self, grid: Grid, cells: [SingularCell]) -> Bool {
  opaque
  any cell in cells {
    @rows.block_of(grid, cell.number) == @row and @columns.block_of(grid, cell.number) == @column
  }
}

// Whether a mark tells just which regions have a cell in its block.
spec fn Mark.is_right(self, spot: Spot, grid: Grid, regions: [Region]) -> Bool {
  match self {
    :clear => every region in regions { not spot.has_any(grid, region.cells) }
    :region(number) => 1 <= number <= regions.size
      and every at, region in regions { spot.has_any(grid, region.cells) == (at + 1 == number) }
    :several => any i, a in regions {
      any j, b in regions {
        i < j and spot.has_any(grid, a.cells) and spot.has_any(grid, b.cells)
      }
    }
  }
}

// Returns the marks by row, from the lowest up, and then by column.
fn plot(grid: Grid, regions: [Region], rows: Blocks, columns: Blocks) -> List<List<Mark>> {
  claim result.size == rows.count and every line in result { line.size == columns.count }
  claim every row, line in result {
    every column, mark in line {
      mark.is_right(Spot { rows, row, columns, column }, grid, regions)
    }
  }

  // No singular cell is outside the picture, so each is in a block that isn't shown as clear.
  claim every region in regions {
    every cell in region.cells {
      rows.covers(grid, cell.number) and columns.covers(grid, cell.number)
    }
  }

  var marks = List.filled(rows.count, List.filled(columns.count, Mark.clear))
  for at, region in regions {
    invariant every row, line in marks {
      every column, each in line {
        each.is_right(Spot { rows, row, columns, column }, grid, regions[..at])
      }
    }

    spec before = marks
    for i, cell in region.cells {
      invariant every row, line in marks {
        every column, each in line {
          each
            == if Spot { rows, row, columns, column }.has_any(grid, region.cells[..i]) {
              before[row][column].with_region(at + 1)
            } else {
              before[row][column]
            }
        }
      }

      invariant every each in region.cells[..i] {
        rows.covers(grid, each.number) and columns.covers(grid, each.number)
      }

      edit mark = marks[rows.holding(grid, cell.number)][columns.holding(grid, cell.number)]
      mark = mark.with_region(at + 1)
    }

    prove every row, line in marks {
      every column, each in line {
        each.is_right(Spot { rows, row, columns, column }, grid, regions[..at + 1])
      }
    } by {
      one_more_region(before[row][column], Spot { rows, row, columns, column }, grid, regions, at)
    }
  }

  marks
}

// The report lists only the first `listed_count` regions, so the others are drawn without their
// numbers. Leaving them out would show singular cells as clear.
pub fn draw(grid: Grid, regions: [Region], listed_count: Size, view: View) -> Text {
  // The marks are those of all the regions, over the two joints that were asked for.
  claim plot.calls.size == 1
  claim before plot(plotted_grid, plotted, up, across) {
    identical(plotted_grid, grid)
      and identical(plotted, regions)
      and (up.joint, up.axis) == (view.up, grid.axes[view.up])
      and (across.joint, across.axis) == (view.across, grid.axes[view.across])
  }

  claim before Mark.symbol(_, count) { count == listed_count }

  rows = Blocks(grid, view.up, max_rows)
  columns = Blocks(grid, view.across, max_columns)
  widths = columns.widths()

  // A row's label is the angle at which it starts, so the upper limit goes above the top row.
  labels = List.filled_by(rows.count, row => report.degrees(rows.start(row)))
  top = report.degrees(rows.axis.max)
  var margin = top.size
  for label in labels { margin = max(margin, label.size) }
  border = "+{"-".repeat(widths.sum())}+"

  var text = "\nJoint {view.up + 1} (up) against joint {view.across + 1} (across)\n"
  text.add("{top.pad_start(margin)} {border}\n")
  marks = plot(grid, regions, rows, columns)
  for row, label in reverse labels {
    var symbols = ""
    for column, mark in marks[row] {
      symbols.add(mark.symbol(listed_count).repeat(widths[column]))
    }

    text.add("{label.pad_start(margin)} |{symbols}|\n")
  }

  indent = " ".repeat(margin)
  left = report.degrees(columns.axis.min)
  right = report.degrees(columns.axis.max)
  text.add("{indent} {border}\n{indent} {left}{right.pad_start(border.size - left.size)}\n")
  text.add(". clear   1-9 that region   # a later region   * several regions\n")
  text
}
