part of grid

proof fn offset_moves_places(grid: Grid, offsets: [Int], cell: Int, n: Int) {
  require grid.are_corner_offsets(offsets), cell >= 0, 0 <= n < offsets.size

  claim grid.corners.has(grid.first_corner_of(cell) + offsets[n])
  claim every joint in 0..grid.axes.size {
    grid.corners.place_of(grid.first_corner_of(cell) + offsets[n], joint)
      == grid.cells.place_of(cell, joint) + grid.cell_corners.place_of(n, joint)
  }

  sums = range_list(0, grid.axes.size)
    .map(joint => grid.cells.place_of(cell, joint) + grid.cell_corners.place_of(n, joint))
  lattice.numbers_add(
    grid.corners,
    grid.cells.places_of(cell),
    grid.cell_corners.places_of(n),
    sums,
  )
  lattice.every_point_is_numbered(grid.corners, sums)
}

proof fn corner_has_an_offset(grid: Grid, offsets: [Int], cell: Int, corner: Int) {
  require grid.are_corner_offsets(offsets), cell >= 0, grid.is_corner_of(corner, cell)

  claim any offset in offsets { corner == grid.first_corner_of(cell) + offset }

  ends = range_list(0, grid.axes.size)
    .map(joint => grid.corners.place_of(corner, joint) - grid.cells.place_of(cell, joint))
  lattice.every_point_is_numbered(grid.cell_corners, ends)
  n = grid.cell_corners.number_of(ends)
  offset_moves_places(grid, offsets, cell, n)
  lattice.numbers_are_unique(grid.corners, corner, grid.first_corner_of(cell) + offsets[n])
}
