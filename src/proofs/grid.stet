part of grid

proof fn offset_moves_places(grid: Grid, offsets: [Int], cell: Int, n: Int) {
  require grid.are_corner_offsets(offsets), cell >= 0, 0 <= n < offsets.size

  claim grid.corners.has(grid.first_corner_of(cell) + offsets[n])
  claim every joint in 0..grid.axes.size {
    grid.corners.place_of(grid.first_corner_of(cell) + offsets[n], joint)
      == grid.cells.place_of(cell, joint) + grid.cell_corners.place_of(n, joint)
  }

  sums = range_list(0, grid.axes.size)
    .map(joint => grid.cells.place_of(cell, joint) + grid.cell_corners.place_of(n, joint))
  lattice.numbers_add(
    grid.corners,
    grid.cells.places_of(cell),
    grid.cell_corners.places_of(n),
    sums,
  )
  lattice.every_point_is_numbered(grid.corners, sums)
}

proof fn corner_has_an_offset(grid: Grid, offsets: [Int], cell: Int, corner: Int) {
  require grid.are_corner_offsets(offsets), cell >= 0, grid.is_corner_of(corner, cell)

  claim any offset in offsets { corner == grid.first_corner_of(cell) + offset }

  ends = range_list(0, grid.axes.size)
    .map(joint => grid.corners.place_of(corner, joint) - grid.cells.place_of(cell, joint))
  lattice.every_point_is_numbered(grid.cell_corners, ends)
  n = grid.cell_corners.number_of(ends)
  offset_moves_places(grid, offsets, cell, n)
  lattice.numbers_are_unique(grid.corners, corner, grid.first_corner_of(cell) + offsets[n])
}

spec fn stepped(axis: Axis, n: Int) -> F64 {
  min(F64(axis.min.units) + F64(axis.step.units) * F64(n), F64(axis.max.units)) / units_per_degree
}

proof fn stepping_is_accurate(axis: Axis, n: Int) {
  require 0 <= n <= axis.cell_count()

  claim is_near(stepped(axis, n), axis.edge(n))

  sum_is_accurate(
    axis.min.units,
    axis.max.units,
    axis.step.units * n,
    F64(axis.step.units) * F64(n),
  )
}

proof fn sum_is_accurate(low: Int, high: Int, exact: Int, rounded: F64) {
  require -1_000_000_000_000 <= low <= high <= 1_000_000_000_000, 0 <= exact <= 3_000_000_000_000
  require (rounded - F64(exact)).abs() <= F64(exact) * 1e-15

  claim (min(F64(low) + rounded, F64(high)) / 1e6 - F64(min(low + exact, high)) / 1e6).abs() <= 1e-8
}
