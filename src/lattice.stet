// Numbers the points of a box with several axes, so that a cell or a corner is just one Int. The
// first axis changes fastest.
part proofs/lattice

pub type Count = Int where it >= 1

pub type Lattice {
  pub readonly counts: List<Count>,   // of the places along each axis
  pub readonly strides: List<Count>,  // what a step along each axis adds, and last, the size
} where strides.size == counts.size + 1
  claim @strides[0] == 1
  claim every axis in 0..@counts.size { @strides[axis + 1] == @strides[axis] * @counts[axis] }

// Returns none if there are too many points to number.
pub fn Lattice.of(counts: [Count]) -> Lattice? {
  claim if result is some(lattice) { lattice.counts == counts }

  var strides: List<Count> = [1]
  for axis, count in counts { strides.push(try strides[axis].checked_mul(count)) }

  Lattice { counts: copy counts, strides }
}

pub fn Lattice.size(self) -> Count { @strides[@counts.size] }

// How far along an axis a point is.
pub fn Lattice.place(self, point: Int, axis: Int) -> Int {
  require point >= 0, 0 <= axis < @counts.size

  claim 0 <= result < @counts[axis]

  point / @strides[axis] % @counts[axis]
}

// The number that a point has in a larger box, which starts where this one does.
pub fn Lattice.number_in(self, larger: Lattice, point: Int) -> Int {
  proved require @fits_in(larger)

  claim result == larger.number_of(@places_of(point))

  var number = 0
  for axis in 0..@counts.size {
    invariant number == larger.number_of(@places_of(point)[..axis])

    number += @place(point, axis) * larger.strides[axis]
  }

  number
}

pub spec fn Lattice.fits_in(self, larger: Lattice) -> Bool {
  @counts.size == larger.counts.size
    and every axis, count in @counts { count <= larger.counts[axis] }
}

pub spec fn Lattice.has(self, point: Int) -> Bool { 0 <= point < @strides[@counts.size] }

pub spec fn Lattice.place_of(self, point: Int, axis: Int) -> Int {
  if 0 <= axis < @counts.size { point / @strides[axis] % @counts[axis] } else { 0 }
}

pub spec fn Lattice.places_of(self, point: Int) -> [Int] {
  claim result.size == @counts.size
  claim every axis, place in result { place == @place_of(point, axis) }

  range_list(0, @counts.size).map(axis => @place_of(point, axis))
}

// Whether b is one step beyond a on this axis, and level with it on every other.
pub spec fn Lattice.is_next(self, a: Int, b: Int, axis: Int) -> Bool {
  @place_of(b, axis) == @place_of(a, axis) + 1 and every other in 0..@counts.size {
    other == axis or @place_of(b, other) == @place_of(a, other)
  }
}

// The point one step further along an axis. Returns none at the side of the box, and never wraps.
pub fn Lattice.next(self, point: Int, axis: Int) -> Int? {
  require 0 <= point < @size(), 0 <= axis < @counts.size

  claim if result is some(next) { @has(next) and @is_next(point, next, axis) }
  claim every other: Int {
    if @has(other) and @is_next(point, other, axis) { result == other }
  }

  if @place(point, axis) + 1 == @counts[axis] { return none }

  proof a_stride_is_one_step(self, point, axis)
  next = point + @strides[axis]
  prove every other: Int {
    if @has(other) and @is_next(point, other, axis) { next == other }
  } by {
    numbers_are_unique(self, next, other)
  }

  next
}

// No two numbers stand for the same point.
pub proof fn numbers_are_unique(lattice: Lattice, a: Int, b: Int) {
  require lattice.has(a), lattice.has(b)
  require every axis in 0..lattice.counts.size {
    lattice.place_of(a, axis) == lattice.place_of(b, axis)
  }

  claim a == b

  same_remainders(lattice, a, b, lattice.counts.size)
}

// Every point has a number.
pub proof fn every_point_is_numbered(lattice: Lattice, places: [Int]) {
  require places.size == lattice.counts.size
  require every axis, place in places { 0 <= place < lattice.counts[axis] }

  claim lattice.has(lattice.number_of(places))
  claim every axis, place in places { lattice.place_of(lattice.number_of(places), axis) == place }

  numbers_first_axes(lattice, places)
}

// Points are in the same order in a larger box.
pub proof fn order_is_kept(lattice: Lattice, larger: Lattice, a: Int, b: Int) {
  require lattice.fits_in(larger), lattice.has(a), lattice.has(b), a < b

  claim larger.number_of(lattice.places_of(a)) < larger.number_of(lattice.places_of(b))

  first_axes_keep_order(lattice, larger, a, b, lattice.counts.size)
}

// Adding two points' numbers adds their places.
pub proof fn numbers_add(lattice: Lattice, a: [Int], b: [Int], sums: [Int]) {
  require a.size == b.size, b.size == sums.size, sums.size <= lattice.counts.size
  require every axis, sum in sums { sum == a[axis] + b[axis] }

  claim lattice.number_of(sums) == lattice.number_of(a) + lattice.number_of(b)

  if sums.size > 0 {
    last = sums.size - 1
    numbers_add(lattice, a[..last], b[..last], sums[..last])
  }
}

pub spec fn Lattice.number_of(self, places: [Int]) -> Int {
  if places.size == 0 or places.size > @counts.size { return 0 }
  last = places.size - 1
  @number_of(places[..last]) + places[last] * @strides[last]
}
