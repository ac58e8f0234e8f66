part of regions

proof fn label_picks_cells(map: SingularMap, all_labels: [Size], label: Int) {
  require all_labels.size <= map.cells.size

  claim space.is_ascending(with_label(map, all_labels, label))
  claim every cell in with_label(map, all_labels, label) {
    any at, each in all_labels { each == label and identical(cell, map.cells[at]) }
  }

  claim every at, each in all_labels {
    (each == label)
      == any cell in with_label(map, all_labels, label) { cell.number == map.cells[at].number }
  }

  if all_labels.size > 0 {
    label_picks_cells(map, all_labels[..all_labels.size - 1], label)
  }
}

// Whether a region has just those of the map's cells that have this label.
spec fn has_one_label(region: Region, map: SingularMap, all_labels: [Size], label: Int) -> Bool {
  all_labels.size == map.cells.size
    and is_labeled(region.cells, map, all_labels, label)
    and (every at, cell in map.cells { region.has(cell.number) == (all_labels[at] == label) })
    and every cell in region.cells {
      any other in map.cells { identical(cell, other) }
    }
}

proof fn labeled_regions_are_right(
  regions: [Region],
  map: SingularMap,
  grid: Lattice,
  all_labels: [Size],
) {
  require all_labels.size == map.cells.size
  require every i in 0..all_labels.size {
    every j in 0..all_labels.size {
      if share_face(map, grid, i, j) { all_labels[i] == all_labels[j] }
    }
  }

  require every island: Set<Int> {
    if is_sealed_off(map, grid, island) {
      every i in 0..all_labels.size {
        every j in 0..all_labels.size {
          if all_labels[i] == all_labels[j] { island.has(i) == island.has(j) }
        }
      }
    }
  }

  require every region in regions {
    any label in all_labels { is_labeled(region.cells, map, all_labels, label) }
  }

  require every label in all_labels {
    any region in regions { is_labeled(region.cells, map, all_labels, label) }
  }

  require are_in_order(regions)

  claim divide_the_map(regions, map)
  claim follow_faces(regions, map, grid)

  prove every region in regions {
    every label in all_labels {
      if is_labeled(region.cells, map, all_labels, label) {
        has_one_label(region, map, all_labels, label)
      }
    }
  } by {
    label_picks_cells(map, all_labels, label)
  }
}
