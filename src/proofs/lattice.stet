part of lattice

proof fn remainder_of_product(n: Int, stride: Int, count: Int) {
  require n >= 0, stride >= 1, count >= 1

  claim n % (stride * count) == n % stride + n / stride % count * stride
  claim n / (stride * count) == n / stride / count
}

proof fn same_remainders(lattice: Lattice, a: Int, b: Int, axes: Int) {
  require a >= 0, b >= 0, 0 <= axes <= lattice.counts.size
  require every axis in 0..axes { lattice.place_of(a, axis) == lattice.place_of(b, axis) }

  claim a % lattice.strides[axes] == b % lattice.strides[axes]

  if axes > 0 { same_remainders(lattice, a, b, axes - 1) }
}

// Adding a multiple of one axis's stride leaves the places on the axes before it alone.
proof fn earlier_places_stay(lattice: Lattice, point: Int, axis: Int, steps: Int) {
  require point >= 0, steps >= 0, 0 <= axis <= lattice.counts.size

  claim every earlier in 0..axis {
    lattice.place_of(point + steps * lattice.strides[axis], earlier)
      == lattice.place_of(point, earlier)
  }

  if axis > 0 {
    stride = lattice.strides[axis - 1]
    count = lattice.counts[axis - 1]
    earlier_places_stay(lattice, point, axis - 1, steps * count)
    add_multiple(point, steps * count, stride)
    add_multiple(point / stride, steps, count)
  }
}

proof fn add_multiple(n: Int, times: Int, divisor: Int) {
  require n >= 0, times >= 0, divisor >= 1

  claim (n + times * divisor) / divisor == n / divisor + times
  claim (n + times * divisor) % divisor == n % divisor
}

proof fn numbers_first_axes(lattice: Lattice, places: [Int]) {
  require places.size <= lattice.counts.size
  require every axis, place in places { 0 <= place < lattice.counts[axis] }

  claim 0 <= lattice.number_of(places) < lattice.strides[places.size]
  claim every axis, place in places { lattice.place_of(lattice.number_of(places), axis) == place }

  if places.size > 0 {
    last = places.size - 1
    before = lattice.number_of(places[..last])
    numbers_first_axes(lattice, places[..last])
    earlier_places_stay(lattice, before, last, places[last])
    add_multiple(before, places[last], lattice.strides[last])
  }
}

// A step that stays inside the box on one axis carries nothing into the axes after it.
proof fn nothing_is_carried(lattice: Lattice, point: Int, axis: Int, later: Int) {
  require point >= 0, 0 <= axis < later <= lattice.counts.size
  require lattice.place_of(point, axis) + 1 < lattice.counts[axis]

  claim (point + lattice.strides[axis]) / lattice.strides[later] == point / lattice.strides[later]

  stride = lattice.strides[later - 1]
  count = lattice.counts[later - 1]
  remainder_of_product(point, stride, count)
  remainder_of_product(point + lattice.strides[axis], stride, count)
  if later > axis + 1 { nothing_is_carried(lattice, point, axis, later - 1) }
}

proof fn a_stride_is_one_step(lattice: Lattice, point: Int, axis: Int) {
  require lattice.has(point), 0 <= axis < lattice.counts.size
  require lattice.place_of(point, axis) + 1 < lattice.counts[axis]

  claim lattice.has(point + lattice.strides[axis])
  claim lattice.is_next(point, point + lattice.strides[axis], axis)

  stride = lattice.strides[axis]
  earlier_places_stay(lattice, point, axis, 1)
  nothing_is_carried(lattice, point, axis, lattice.counts.size)
  prove every later in axis + 1..lattice.counts.size {
    lattice.place_of(point + stride, later) == lattice.place_of(point, later)
  } by {
    nothing_is_carried(lattice, point, axis, later)
  }
}

proof fn first_axes_keep_order(lattice: Lattice, larger: Lattice, a: Int, b: Int, axes: Int) {
  require lattice.fits_in(larger), a >= 0, b >= 0, 0 <= axes <= lattice.counts.size
  require a % lattice.strides[axes] < b % lattice.strides[axes]

  claim larger.number_of(lattice.places_of(a)[..axes])
    < larger.number_of(lattice.places_of(b)[..axes])

  if axes > 0 {
    last = axes - 1
    stride = lattice.strides[last]
    remainder_of_product(a, stride, lattice.counts[last])
    remainder_of_product(b, stride, lattice.counts[last])
    prove lattice.place_of(a, last) <= lattice.place_of(b, last)
    if lattice.place_of(a, last) == lattice.place_of(b, last) {
      first_axes_keep_order(lattice, larger, a, b, last)
    } else {
      numbers_first_axes(larger, lattice.places_of(a)[..last])
      numbers_first_axes(larger, lattice.places_of(b)[..last])
    }
  }
}
