import random
import ./lattice { Count }
import ./model

fn cell(number: Int, smallest: F64 = 0.0) -> SingularCell {
  SingularCell { number, reason: :changes_sign, named_corner: 0, smallest }
}

fn regions_of(counts: [Count], take cells: List<SingularCell>) -> List<Region> {
  grid = Lattice.of(counts) else panic("it's small")
  group(model.map_of(grid.size(), cells), grid)
}

fn grouped(counts: [Count], numbers: [Int]) -> List<List<Int>> {
  regions = regions_of(counts, numbers.map(number => cell(number)))
  regions.map(region => region.cells.map(each => each.number))
}

test "cells that touch only at a corner or an edge stay apart" {
  expect grouped([2, 2], [0, 3]) == [[0], [3]]
  expect grouped([2, 2, 2], [0, 3, 5, 6]) == [[0], [3], [5], [6]]
}

test "the end of a row joins neither its own start nor the next row's" {
  expect grouped([3, 2], [0, 2]) == [[0], [2]]
  expect grouped([3, 2], [2, 3]) == [[2], [3]]
}

test "two arms that meet late are one region, and the largest region is first" {
  expect grouped([5, 2], [0, 2, 4, 7, 8, 9]) == [[2, 4, 7, 8, 9], [0]]
}

test "an empty map has no regions" { expect grouped([2, 2], []).is_empty() }

test "a region's named cell is the first with its smallest determinant" {
  regions = regions_of([5, 1], [cell(0, 3.0), cell(1, 2.0), cell(2, 2.0), cell(4, 1.0)])
  expect regions.map(region => region.named_cell(0.0)) == [cell(1, 2.0), cell(4, 1.0)]
}

test "a cell within the resolution of a region's smallest ties with it, and ties don't chain" {
  region = regions_of([3, 1], [cell(0, 3.0), cell(1, 2.5), cell(2, 2.0)])[0]
  expect region.named_cell(0.5) == cell(1, 2.5) and region.smallest == 2.0
}

// How many steps along the axes lead from one cell to the other.
fn distance(counts: [Count], a: Int, b: Int) -> Int {
  var steps = 0, rest_of_a = a, rest_of_b = b
  for count in counts {
    steps += (rest_of_a % count - rest_of_b % count).abs()
    rest_of_a /= count
    rest_of_b /= count
  }

  steps
}

// Grows one region at a time, by comparing each of its cells with every cell that's left.
fn model_groups(counts: [Count], numbers: [Int]) -> List<List<Int>> {
  var left = copy numbers, groups = List<List<Int>>()
  while not left.is_empty() {
    var found: List<Int> = [left.remove(0)]
    while left.find_where(a => found.any(b => distance(counts, a, b) == 1)) is some(at) {
      found.push(left.remove(at))
    }

    groups.push(found.sorted())
  }

  groups.sorted_by(found => -found.size)
}

type ShortSide = Int where 1 <= it <= 4
type ShortSides = List<ShortSide> where 2 <= it.size <= 4

test "scattered cells are grouped as the model groups them" (sides: ShortSides, seed: Int) {
  var rng = random.new(seed), size = 1, numbers = List<Int>()
  for side in sides { size *= side }
  for number in 0..size {
    if rng.below(5) < 2 { numbers.push(number) }
  }

  counts = sides.map(side => Count(side))
  expect grouped(counts, numbers) == model_groups(counts, numbers)
}
