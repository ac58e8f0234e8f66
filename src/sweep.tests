import ./model { SmallArm }

fn sweep(small: SmallArm, task_count: Count, cells_per_slice: Count) -> SingularMap {
  run(small.space(), Settings { task_count, cells_per_slice })
}

type Few = Int where 1 <= it <= 20

test "any number of tasks gives the model's map" (small: SmallArm, task_count: Few, size: Few) {
  expect sweep(small, task_count, size).cells == small.singular_cells()
}

test "the map is the same however the tasks are scheduled" {
  task_count = each(2, 3, 100)
  map = simulate(only: [], () => sweep(model.elbow(), task_count, 16))
  expect map.cells == model.elbow().singular_cells()
}

test "a sweep that's canceled fails, and gives no partial map" {
  _ = tasks.within(0ms, () => {
    _ = tasks.sleep(1ms)
    expect sweep(model.elbow(), 3, 16) fails Interrupted {}
  })
}
