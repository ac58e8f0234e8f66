part of picture

proof fn one_more_region(mark: Mark, spot: Spot, grid: Grid, regions: [Region], at: Size) {
  require at < regions.size, mark.is_right(spot, grid, regions[..at])

  claim if spot.has_any(grid, regions[at].cells) {
    mark.with_region(at + 1).is_right(spot, grid, regions[..at + 1])
  } else {
    mark.is_right(spot, grid, regions[..at + 1])
  }

  so_far = regions[..at + 1]
  prove every i, region in regions[..at] { identical(so_far[i], region) }
  prove identical(so_far[at], regions[at])
  if spot.has_any(grid, regions[at].cells) {
    match mark {
      :clear => { prove Mark.region(at + 1).is_right(spot, grid, so_far) }
      :region(number) => {
        prove spot.has_any(grid, so_far[number - 1].cells)
        prove Mark.several.is_right(spot, grid, so_far)
      }
      :several => { prove Mark.several.is_right(spot, grid, so_far) }
    }
  } else {
    prove mark.is_right(spot, grid, so_far) by { cases mark }
  }
}
