import random
import sim
import tasks
import ./model

fn merge_slices(slicing: Slicing, order: [Int]) -> SingularMap? {
  small = model.elbow()
  var merger = Merger(small.space(), slicing)
  for n in order {
    findings = survey.survey(small.space(), slicing.slice(n))
    merger.add(n, findings)
  }

  merger.finish()
}

type SliceSize = Int where 1 <= it <= 80

test "slices of any size, in any order, merge into the model's map" (size: SliceSize, seed: Int) {
  slicing = Slicing { cell_count: 75, cells_per_slice: size }
  var order = List.filled_by(slicing.slice_count(), n => n), rng = random.new(seed)
  rng.shuffle(edit order)
  expect merge_slices(slicing, order)?.cells == model.elbow().singular_cells()
}

test "there's no map while a slice is missing" {
  slicing = Slicing { cell_count: 75, cells_per_slice: 25 }
  missing = each(0..3)
  expect merge_slices(slicing, [0, 1, 2].filter(n => n != missing)) is none
}

test "a slice that arrives twice stops the merge" {
  slicing = Slicing { cell_count: 75, cells_per_slice: 25 }
  expect tasks.isolated(() => merge_slices(slicing, [0, 1, 2])) succeeds
  sim.allow_panics(1)
  expect tasks.isolated(() => merge_slices(slicing, [0, 1, 1, 2])) fails tasks.StopReport { .. }
}

fn merge_findings_of(surveyed: JointSpace) {
  slicing = Slicing { cell_count: 75, cells_per_slice: 75 }
  var merger = Merger(model.elbow().space(), slicing)
  merger.add(0, survey.survey(surveyed, slicing.slice(0)))
}

test "findings for another arm, grid or threshold stop the merge" {
  same = model.elbow().space()
  expect tasks.isolated(() => merge_findings_of(same)) succeeds

  var longer = model.elbow(), moved = model.elbow()
  longer.joints[2].length = 3
  moved.joints[2].min = 0
  sim.allow_panics(3)
  for other in [longer.space(), moved.space(), JointSpace { ..same, threshold: 0.25 }] {
    expect tasks.isolated(() => merge_findings_of(other)) fails tasks.StopReport { .. }
  }
}
