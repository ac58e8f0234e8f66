// Divides a grid's cells into runs, each of which is one task's job.
import ./lattice { Count }

// The cells from `start` up to, but not including, `end`.
pub data Slice { start: Int, end: Int } where 0 <= start < end

pub data Slicing { cell_count: Count, cells_per_slice: Count }

// This is some milliseconds of work, beside which a message costs little.
const usual_size = 16_384

// The merger remembers every slice, even one with no singular cells, so a huge grid gets longer
// slices and not more of them.
const max_slice_count = 16_384

pub fn Slicing.new(cell_count: Count) -> Slicing {
  claim result.cell_count == cell_count and result.slice_count() <= max_slice_count

  Slicing { cell_count, cells_per_slice: max(usual_size, cell_count.ceil_div(max_slice_count)) }
}

pub fn Slicing.slice_count(self) -> Count { (@cell_count - 1) / @cells_per_slice + 1 }

pub fn Slicing.slice(self, n: Int) -> Slice {
  require 0 <= n < @slice_count()

  claim result.end <= @cell_count

  start = n * @cells_per_slice
  Slice { start, end: start + min(@cells_per_slice, @cell_count - start) }
}

pub proof fn each_cell_is_in_one_slice(slicing: Slicing, cell: Int) {
  require 0 <= cell < slicing.cell_count

  claim 0 <= cell / slicing.cells_per_slice < slicing.slice_count()
  claim every n in 0..slicing.slice_count() {
    (slicing.slice(n).start <= cell < slicing.slice(n).end) == (n == cell / slicing.cells_per_slice)
  }
}

test "the last slice has what's left" {
  slicing = Slicing { cell_count: 7, cells_per_slice: 3 }
  expect List.filled_by(slicing.slice_count(), n => slicing.slice(n))
    == [Slice { start: 0, end: 3 }, Slice { start: 3, end: 6 }, Slice { start: 6, end: 7 }]
}

test "a huge grid has longer slices, and no more of them" {
  expect Slicing(1_000_000).slice_count() == 62
  expect Slicing(each(1 << 28, 496_047_501_000, Int.max_value())).slice_count() == 16_384
}
