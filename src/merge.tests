import random
import ./model

fn merge_slices(slicing: Slicing, order: [Int]) -> SingularMap? {
  small = model.elbow()
  var merger = Merger(slicing)
  for n in order {
    findings = survey.survey(small.space(), slicing.slice(n))
    merger.add(n, findings)
  }

  merger.finish()
}

type SliceSize = Int where 1 <= it <= 80

test "slices of any size, in any order, merge into the model's map" (size: SliceSize, seed: Int) {
  slicing = Slicing { cell_count: 75, cells_per_slice: size }
  var order = List.filled_by(slicing.slice_count(), n => n), rng = random.new(seed)
  rng.shuffle(edit order)
  expect merge_slices(slicing, order)?.cells == model.elbow().singular_cells()
}

test "there's no map while a slice is missing" {
  slicing = Slicing { cell_count: 75, cells_per_slice: 25 }
  missing = each(0..3)
  expect merge_slices(slicing, [0, 1, 2].filter(n => n != missing)) is none
}
