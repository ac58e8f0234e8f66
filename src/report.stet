// The report's words. None of them depends on how the work was divided among tasks.
import printf
import unicode
import ./angles { Degrees }
import ./arm { Arm, Motion }
import ./grid { Axis, Grid }
import ./kinematics { Kinematics }
import ./regions { Region }
import ./resolution { Threshold }

pub fn degrees(angle: Degrees) -> Text { angle.text().without_trailing_zeros() }
fn magnitude(value: F64) -> Text { printf.format_double(value, 'g', 6) }

// Rounding hides the noise in a coordinate that should be 0, and adding 0 drops a zero's sign.
fn distance(value: F64) -> Text { (value.round_to(6) + 0.0).without_exponent() }

// What's about to be swept.
pub fn heading(arm: Arm, motion: Motion, grid: Grid, threshold: Threshold) -> Text {
  var rows: List<List<Text>> = [["Joint", "Min", "Max", "Step", "Cells"]]
  for joint, axis in grid.axes {
    cells = axis.cell_count().with_commas()
    step = if axis.is_held() { "held" } else { degrees(axis.step) }
    rows.push(["{joint + 1}", degrees(axis.min), degrees(axis.max), step, cells])
  }

  var text = unicode.format_table(rows, [:right; 5])
  text.add("\nSweeping {grid.cells.size().with_noun("cell", "cells")}")
  text.add(" with a threshold of {magnitude(threshold)}.\n")
  if motion is :moving_and_turning { text.add("The hand's orientation counts.\n") }
  if not arm.has_signed_determinant(motion) {
    text.add("Warning: {arm.joints.size} joints move the hand in {arm.direction_count(motion)} ")
    text.add("directions, so the determinant has no sign.\n")
    text.add("A singular pose is found only if a corner near it is below the threshold.\n")
  }

  text
}

pub fn totals(regions: [Region]) -> Text {
  if regions.is_empty() { return "Found no singular cells.\n" }

  cells = regions.sum(region => region.cells.size).with_noun("singular cell", "singular cells")
  "Found {cells} in {regions.size.with_noun("region", "regions")}.\n"
}

pub fn left_out(region_count: Int, min_cells: Int) -> Text {
  regions = region_count.with_noun("region", "regions")
  "Left out {regions} with fewer than {min_cells.with_noun("cell", "cells")}.\n"
}

// A region's size and extent, and the first pose that ties for its smallest determinant.
pub fn region_summary(arm: Kinematics, grid: Grid, number: Int, region: Region) -> Text {
  named = region.named_cell(arm.resolution)
  extents = List.filled_by(grid.axes.size, joint => {
    var (low, high) = grid.span(named.number, joint)
    for cell in region.cells {
      (start, end) = grid.span(cell.number, joint)
      low = min(low, start)
      high = max(high, end)
    }

    "[{degrees(low)}, {degrees(high)}]"
  })

  corner = named.named_corner
  pose = List.filled_by(grid.axes.size, joint => degrees(grid.corner_angle(corner, joint)))
  hand = arm.hand(grid.pose_at(corner)).position
  """

    Region {number}: {region.cells.size.with_noun("cell", "cells")} within {extents.join(" ")}
      smallest |determinant| {magnitude(region.smallest)}
      with the joints at ({pose.join(", ")})
      and the hand at ({distance(hand.x)}, {distance(hand.y)}, {distance(hand.z)})

    """
}

// Writes a line for each cell, since there may be too many to hold as one text.
pub fn list_cells<E>(grid: Grid, region: Region, add: fn([u8]) fails E) {
  columns = grid.axes.map(axis => AngleColumn(axis))
  for cell in region.cells {
    var line = "   "
    for joint, column in columns {
      (start, end) = grid.span(cell.number, joint)
      line.add(" [{column.text(start)}, {column.text(end)}]")
    }

    line.add("  {magnitude(cell.smallest).pad_end(11)}  {cell.reason.label}\n")
    add(line)
  }
}

// Lines up the edges of one axis, with just enough decimal places to show them all exactly.
type AngleColumn { unused_suffix: Size, width: Size }

fn AngleColumn.new(axis: Axis) -> AngleColumn {
  var unused_suffix = min(padding(axis.min), padding(axis.max))
  if not axis.is_held() { unused_suffix = min(unused_suffix, padding(axis.step)) }
  AngleColumn {
    unused_suffix,
    width: max(axis.min.text().size, axis.max.text().size) - unused_suffix,
  }
}

// How much of an angle's full text is trailing zeros, with the point if nothing else follows it.
fn padding(angle: Degrees) -> Size { angle.text().size - degrees(angle).size }

fn AngleColumn.text(self, angle: Degrees) -> Text {
  full = angle.text()
  full[..full.size - @unused_suffix].pad_start(@width)
}
