test "the points are numbered in order, with the first axis fastest" {
  lattice = Lattice.of([3, 1, 2]) else panic("it's small")
  expect lattice.size() == 6

  larger = Lattice.of([10, 10, 10]) else panic("it's small")
  places = [[0, 0, 0], [1, 0, 0], [2, 0, 0], [0, 0, 1], [1, 0, 1], [2, 0, 1]]
  for point, expected in places {
    expect lattice.number_in(lattice, point) == point
    expect lattice.number_in(larger, point) == expected[0] + 10 * expected[1] + 100 * expected[2]
    for axis in 0..3 { expect lattice.place(point, axis) == expected[axis] }
  }
}

test "a box is refused only if its size overflows" {
  expect Lattice.of([1 << 31, 1 << 31]) is not none
  expect Lattice.of([1 << 31, 1 << 32]) is none
}
