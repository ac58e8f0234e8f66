// The rules for the regions that a sweep finds, which `find_regions` in main.stet is proved to
// follow. README.md gives each of them in words. space.stet has the rules for a cell.
import ./merge { SingularMap }
import ./regions { Region }
import ./space { JointSpace, SingularCell }
import ./sweep

// The regions have each singular cell within the limits, and no other cell.
pub spec fn hold_just_the_singular_cells(found: [Region], space: JointSpace) -> Bool {
  every number: Int {
    (any region in found { region.has(number) })
      == (space.grid.cells.has(number) and space.is_singular(number))
  }
}

// Each cell has the right reason, smallest determinant and named corner.
pub spec fn describe_their_cells(found: [Region], space: JointSpace) -> Bool {
  every region in found {
    every cell in region.cells { space.describes(cell) }
  }
}

// Each cell is in one region, which it shares with just the cells that a chain of faces leads to.
pub spec fn are_joined_by_faces(found: [Region], space: JointSpace) -> Bool {
  any map: SingularMap {
    sweep.is_map_of(map, space)
      and regions.divide_the_map(found, map)
      and regions.follow_faces(found, map, space.grid.cells)
  }
}

// A region's smallest determinant is the arm's at one of its corners, and none has a smaller one.
pub spec fn has_smallest_determinant(region: Region, space: JointSpace) -> Bool {
  (any cell in region.cells {
    any corner: Int {
      space.grid.is_corner_of(corner, cell.number)
        and region.smallest == space.determinant(corner).abs()
    }
  })
    and every cell in region.cells {
      every corner: Int {
        if space.grid.is_corner_of(corner, cell.number) {
          region.smallest <= space.determinant(corner).abs()
        }
      }
    }
}

// The corner that's named ties with the smallest of its cell, and that with the region's. No
// earlier cell has a corner that ties, and `describes` says as much of the cell's own corners.
pub spec fn names_first_tie(region: Region, named: SingularCell, space: JointSpace) -> Bool {
  largest_tie = region.smallest + space.arm.resolution
  region.has(named.number)
    and space.describes(named)
    and named.smallest <= largest_tie
    and every cell in region.cells {
      every corner: Int {
        if cell.number < named.number and space.grid.is_corner_of(corner, cell.number) {
          space.determinant(corner).abs() > largest_tie
        }
      }
    }
}
