// A coarse picture of the regions over two joints, looking through all the others.
import ./grid { Axis, Grid }
import ./lattice { Count }
import ./regions { Region }
import ./report

const max_columns = 64
const max_rows = 24

// The joints that the picture is over, counted from 0.
pub data View { across: Size, up: Size } where across != up

// What a block of cells holds. Regions are counted from 1, as in the report.
type Mark = clear | region(Int) | several

fn Mark.with_region(self, number: Int) -> Mark {
  if self == :clear or self == :region(number) { :region(number) } else { :several }
}

fn Mark.symbol(self) -> Text {
  match self {
    :clear => "."
    :region(number) => if number <= 9 { "{number}" } else { "#" }
    :several => "*"
  }
}

// Gathers one joint's cells into the picture's rows or columns.
type Blocks { joint: Size, axis: Axis, cells_each: Count, count: Count }

fn Blocks.new(grid: Grid, joint: Size, max_count: Count) -> Blocks {
  axis = grid.axes[joint]
  cells_each = axis.cell_count().ceil_div(max_count)
  Blocks { joint, axis, cells_each, count: axis.cell_count().ceil_div(cells_each) }
}

fn Blocks.holding(self, grid: Grid, cell: Int) -> Int {
  grid.cells.place(cell, @joint) / @cells_each
}

fn Blocks.start_text(self, block: Int) -> Text { report.degrees(@axis.edge(block * @cells_each)) }

spec fn is_marked(
  marks: [List<Mark>],
  grid: Grid,
  rows: Blocks,
  columns: Blocks,
  cell: Int,
) -> Bool {
  row = grid.cells.place_of(cell, rows.joint) / rows.cells_each
  column = grid.cells.place_of(cell, columns.joint) / columns.cells_each
  0 <= row < marks.size and 0 <= column < marks[row].size and marks[row][column] is not :clear
}

// Returns the marks by row, from the lowest up, and then by column.
fn plot(grid: Grid, regions: [Region], rows: Blocks, columns: Blocks) -> List<List<Mark>> {
  // No singular cell is in a block that's shown as clear.
  claim every region in regions {
    every cell in region.cells { is_marked(result, grid, rows, columns, cell.number) }
  }

  var marks = List.filled(rows.count, List.filled(columns.count, Mark.clear))
  for at, region in regions {
    for i, cell in region.cells {
      invariant every done in regions[..at] {
        every each in done.cells { is_marked(marks, grid, rows, columns, each.number) }
      }

      invariant every each in region.cells[..i] {
        is_marked(marks, grid, rows, columns, each.number)
      }

      edit mark = marks[rows.holding(grid, cell.number)][columns.holding(grid, cell.number)]
      mark = mark.with_region(at + 1)
    }
  }

  marks
}

pub fn draw(grid: Grid, regions: [Region], view: View) -> Text {
  rows = Blocks(grid, view.up, max_rows)
  columns = Blocks(grid, view.across, max_columns)
  column_width = max_columns / columns.count
  width = columns.count * column_width

  // A row's label is the angle at which it starts, so the upper limit goes above the top row.
  labels = List.filled_by(rows.count, row => rows.start_text(row))
  top = report.degrees(rows.axis.max)
  var margin = top.size
  for label in labels { margin = max(margin, label.size) }
  border = "+{"-".repeat(width)}+"

  var text = "\nJoint {view.up + 1} (up) against joint {view.across + 1} (across)\n"
  text.add("{top.pad_start(margin)} {border}\n")
  marks = plot(grid, regions, rows, columns)
  for row, label in reverse labels {
    symbols = marks[row].map(mark => mark.symbol().repeat(column_width)).join("")
    text.add("{label.pad_start(margin)} |{symbols}|\n")
  }

  indent = " ".repeat(margin)
  left = report.degrees(columns.axis.min)
  right = report.degrees(columns.axis.max)
  text.add("{indent} {border}\n{indent} {left}{right.pad_start(border.size - left.size)}\n")
  text.add(". clear   1-9 that region   # a later region   * several regions\n")
  text
}
