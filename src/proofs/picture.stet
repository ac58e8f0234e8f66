part of picture

proof fn one_more_region(mark: Mark, spot: Spot, grid: Grid, regions: [Region], at: Size) {
  require at < regions.size, mark.is_right(spot, grid, regions[..at])

  claim if spot.has_any(grid, regions[at].cells) {
    mark.with_region(at + 1).is_right(spot, grid, regions[..at + 1])
  } else {
    mark.is_right(spot, grid, regions[..at + 1])
  }

  // If the block becomes one with several regions, this is the other one.
  if mark is :region(number) {
    prove spot.has_any(grid, regions[..at + 1][number - 1].cells)
  }
}
