// The report's words. None of them depends on how the work was divided among tasks.
import printf
import unicode
import ./angles { Degrees }
import ./arm { Arm }
import ./grid { Grid }
import ./regions { Region }
import ./verdict { Threshold }

fn degrees(angle: Degrees) -> Text { angle.text().without_trailing_zeros() }
fn magnitude(value: F64) -> Text { printf.format_double(value, 'g', 6) }

// What's about to be swept.
pub fn heading(arm: Arm, grid: Grid, threshold: Threshold) -> Text {
  var rows: List<List<Text>> = [["Joint", "Min", "Max", "Step", "Cells"]]
  for joint, axis in grid.axes {
    cells = axis.cell_count().with_commas()
    rows.push(["{joint + 1}", degrees(axis.min), degrees(axis.max), degrees(axis.step), cells])
  }

  var text = unicode.format_table(rows, [:right; 5])
  text.add("\nSweeping {grid.cells.size().with_noun("cell", "cells")}")
  text.add(" with a threshold of {magnitude(threshold)}.\n")
  if not arm.has_signed_determinant() {
    text.add("Warning: {arm.joints.size} joints move the hand in {arm.direction_count()} ")
    text.add("directions, so the determinant has no sign.\n")
    text.add("A singular pose is found only if a corner near it is below the threshold.\n")
  }

  text
}

pub fn totals(regions: [Region]) -> Text {
  if regions.is_empty() { return "Found no singular cells.\n" }

  cells = regions.sum(region => region.cells.size).with_noun("singular cell", "singular cells")
  "Found {cells} in {regions.size.with_noun("region", "regions")}.\n"
}
