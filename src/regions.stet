// Groups singular cells into regions, which are connected through the cells' faces.
import graph { UnionFind }
import ./lattice { Lattice }
import ./merge { SingularMap }
import ./resolution { Resolution, ties_with_smallest }
import ./space { SingularCell }
import ./verdict { Magnitude }

part proofs/regions

pub type Region { pub readonly cells: List<SingularCell>, pub readonly smallest: Magnitude }
  claim any cell in @cells { cell.smallest == @smallest }
  claim every cell in @cells { @smallest <= cell.smallest }
  claim space.is_ascending(@cells)

fn Region.new(take cells: List<SingularCell>) -> Region {
  proved require space.is_ascending(cells)

  claim identical(result.cells, old cells)

  smallest = cells.min_by(cell => cell.smallest)?.smallest else panic("a region has a cell")
  Region { cells, smallest }
}

// The cell whose corner the report names, which is the first that ties with the region's smallest.
pub fn Region.named_cell(self, resolution: Resolution) -> SingularCell {
  claim any cell in @cells { identical(cell, result) }
  claim result.smallest <= @smallest + resolution
  claim every cell in @cells {
    if cell.smallest <= @smallest + resolution { result.number <= cell.number }
  }

  @cells.first_where(cell => ties_with_smallest(cell.smallest, @smallest, resolution))
    else panic("the smallest ties with itself")
}

pub spec fn Region.has(self, number: Int) -> Bool {
  any cell in @cells { cell.number == number }
}

// Whether the regions have all of the map's cells and no others, and no cell is in two of them.
pub spec fn divide_the_map(regions: [Region], map: SingularMap) -> Bool {
  (every cell in map.cells {
    any region in regions { region.has(cell.number) }
  })
    and (every region in regions {
      every cell in region.cells {
        any other in map.cells { identical(cell, other) }
      }
    })
    and every i, a in regions {
      every j, b in regions {
        every cell in a.cells { i == j or not b.has(cell.number) }
      }
    }
}

// Whether cells that share a face are in one region, and no region spans a gap.
pub spec fn follow_faces(regions: [Region], map: SingularMap, grid: Lattice) -> Bool {
  every region in regions {
    (every i, a in map.cells {
      every j, b in map.cells {
        if share_face(map, grid, i, j) { region.has(a.number) == region.has(b.number) }
      }
    })
      and every island: Set<Int> {
        if is_sealed_off(map, grid, island) {
          every i, a in map.cells {
            every j, b in map.cells {
              if region.has(a.number) and region.has(b.number) { island.has(i) == island.has(j) }
            }
          }
        }
      }
  }
}

// Whether the largest region comes first, and those of one size are in grid order.
pub spec fn are_in_order(regions: [Region]) -> Bool {
  every i, a in regions {
    every j, b in regions {
      if i < j {
        a.cells.size > b.cells.size
          or (a.cells.size == b.cells.size and a.cells[0].number < b.cells[0].number)
      }
    }
  }
}

pub fn group(map: SingularMap, grid: Lattice) -> List<Region> {
  claim divide_the_map(result, map)
  claim follow_faces(result, map, grid)
  claim are_in_order(result)

  // Each region has just the cells with one label, and every label has its region.
  claim every region in result {
    any label in labels(map, grid) { is_labeled(region.cells, map, labels(map, grid), label) }
  }

  claim every label in labels(map, grid) {
    any region in result { is_labeled(region.cells, map, labels(map, grid), label) }
  }

  all_labels = labels(map, grid)
  var members = Map<Int, List<SingularCell>>()
  for at, label in all_labels {
    invariant every seen in all_labels[..at] { members.has(seen) }
    invariant every key, cells in members {
      all_labels.has(key) and identical(cells[..], with_label(map, all_labels[..at], key))
    }

    invariant every key: Int {
      members.has(key) or with_label(map, all_labels[..at], key).size == 0
    }

    members.get_or_insert(label, []).push(map.cells[at])
  }

  keys = members.keys()
  var regions = List<Region>()
  for at, key in keys {
    invariant every other, _ in members { keys[at..].has(other) }
    invariant every other, cells in members {
      all_labels.has(other) and is_labeled(cells, map, all_labels, other)
    }

    invariant every region in regions {
      any label in all_labels { is_labeled(region.cells, map, all_labels, label) }
    }

    invariant every label in all_labels {
      members.has(label)
        or any region in regions { is_labeled(region.cells, map, all_labels, label) }
    }

    invariant regions.size == at
    invariant every i, region in regions { is_labeled(region.cells, map, all_labels, keys[i]) }

    proof label_picks_cells(map, all_labels, key)
    regions.push(Region(members.swap_remove(key) else panic("each key is removed once")))
  }

  prove every j in 0..regions.size {
    every i in 0..j { regions[i].cells[0].number != regions[j].cells[0].number }
  } by {
    label_picks_cells(map, all_labels, keys[i])
    label_picks_cells(map, all_labels, keys[j])
  }

  regions.sort_by(region => (-region.cells.size, region.cells[0].number))
  prove are_in_order(regions)
  proof labeled_regions_are_right(regions, map, grid, all_labels)
  regions
}

spec fn is_labeled(
  cells: [SingularCell],
  map: SingularMap,
  all_labels: [Size],
  label: Int,
) -> Bool {
  identical(cells, with_label(map, all_labels, label))
}

// The cells of the map that have this label, in order.
spec fn with_label(map: SingularMap, all_labels: [Size], label: Int) -> [SingularCell] {
  if all_labels.size == 0 or all_labels.size > map.cells.size { return [] }
  last = all_labels.size - 1
  before = with_label(map, all_labels[..last], label)
  if all_labels[last] == label { before + [map.cells[last]] } else { before }
}

// Whether cell j of the map is the next one after cell i on some axis, so that they share a face.
spec fn share_face(map: SingularMap, grid: Lattice, i: Int, j: Int) -> Bool {
  0 <= i < map.cells.size and 0 <= j < map.cells.size and any axis in 0..grid.counts.size {
    grid.is_next(map.cells[i].number, map.cells[j].number, axis)
  }
}

// Whether no face is shared between a cell in `island` and a cell outside it.
spec fn is_sealed_off(map: SingularMap, grid: Lattice, island: Set<Int>) -> Bool {
  every i in 0..map.cells.size {
    every j in 0..map.cells.size {
      if share_face(map, grid, i, j) { island.has(i) == island.has(j) }
    }
  }
}

// For each of the map's cells, a number that it has in common with just the rest of its region.
fn labels(map: SingularMap, grid: Lattice) -> List<Size> {
  require map.cell_count == grid.size()

  claim result.size == map.cells.size
  claim every i in 0..result.size {
    every j in 0..result.size {
      if share_face(map, grid, i, j) { result[i] == result[j] }
    }
  }

  // No region spans a gap: a group of cells that shares no face with the others shares no label.
  claim every island: Set<Int> {
    if is_sealed_off(map, grid, island) {
      every i in 0..result.size {
        every j in 0..result.size {
          if result[i] == result[j] { island.has(i) == island.has(j) }
        }
      }
    }
  }

  var sets = UnionFind.new()
  for at in 0..map.cells.size {
    for axis in 0..grid.counts.size {
      invariant spans_no_gap(sets, map, grid)
      invariant every done in 0..at { is_joined(sets, map, grid, done, grid.counts.size) }
      invariant is_joined(sets, map, grid, at, axis)

      next = grid.next(map.cells[at].number, axis) else continue
      neighbor = map.find(next) else continue
      prove share_face(map, grid, at, neighbor)
      _ = sets.union(at, neighbor)
    }
  }

  sets.labels(map.cells.size)
}

// Whether cell i is in the same set as its next cell on each of the first `axes` axes.
spec fn is_joined(sets: UnionFind, map: SingularMap, grid: Lattice, i: Int, axes: Int) -> Bool {
  0 <= i < map.cells.size and every axis in 0..axes {
    every j in 0..map.cells.size {
      if grid.is_next(map.cells[i].number, map.cells[j].number, axis) {
        sets.smallest_in_set(i) == sets.smallest_in_set(j)
      }
    }
  }
}

spec fn spans_no_gap(sets: UnionFind, map: SingularMap, grid: Lattice) -> Bool {
  every island: Set<Int> {
    if is_sealed_off(map, grid, island) {
      every i in 0..map.cells.size { island.has(i) == island.has(sets.smallest_in_set(i)) }
    }
  }
}
