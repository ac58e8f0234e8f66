import ./kinematics { Kinematics }
import ./model { SmallArm }
import ./samples { arm_spanning, one_degree_grid }

fn sweep(small: SmallArm, task_count: Count, cells_per_slice: Count) -> SingularMap {
  run(small.space(), Settings { task_count, cells_per_slice })
}

type SmallCount = Int where 1 <= it <= 20

test "any number of tasks gives the model's map" (
  drawn: SmallArm,
  task_count: SmallCount,
  size: SmallCount,
) {
  small = each(drawn.released(), drawn)
  expect sweep(small, task_count, size).cells == small.singular_cells()
}

test "the map is the same however the tasks are scheduled" {
  task_count = each(2, 3, 100)
  map = simulate(only: [], () => sweep(model.elbow(), task_count, 16))
  expect map.cells == model.elbow().singular_cells()
}

// Stands in for the collector. Each second, it answers all the tasks that are waiting for it.
fn count_waiting_tasks(rounds: Int) -> List<Int> {
  List.filled_by(rounds, _ => {
    _ = tasks.sleep(1s)
    var tickets = List<mailbox.Ticket>()
    while Collector.try_receive() is some((ticket, _)) { tickets.push(ticket) }
    for ticket in tickets { Collector.reply(ticket, Receipt {}) }
    tickets.size
  })
}

// The map is the same for any number of tasks, so it can't show whether that number was heeded.
test "as many tasks work at once as were asked for" {
  (task_count, expected) = each((1, [1, 1, 1, 1, 1]), (2, [2, 2, 1, 0, 0]), (9, [5, 0, 0, 0, 0]))
  slicing = Slicing { cell_count: 75, cells_per_slice: 15 }
  with Collector = mailbox.new() {
    (counts, _) = tasks.all(
      () => count_waiting_tasks(5),
      () => survey_slices(model.elbow().space(), slicing, Settings { task_count }),
    )

    expect counts == expected
  }
}

test "a sweep that's canceled fails, and gives no partial map" {
  _ = tasks.within(0ms, () => {
    _ = tasks.sleep(1ms)
    expect sweep(model.elbow(), 3, 16) fails Interrupted {}
  })
}

// These give from a thousand cells to nearly as many as can be counted.
type ManyCells = Int where 10 <= it <= 1_000_000

test "a sweep of any size runs in little memory until it's canceled" (
  cell_counts: [ManyCells; 3],
  task_count: SmallCount,
) {
  robot = arm_spanning(cell_counts.map(count => Int(count)))
  grid = one_degree_grid(robot) else panic("they can be counted")
  space = JointSpace { arm: Kinematics(robot, :moving), grid, threshold: 1.0 }
  expect tasks.isolated(limits: tasks.Limits { memory: 16 << 20 }, () => {
    tasks.cancel_when(
      () => run(space, Settings { task_count, cells_per_slice: 1 }),
      () => for _ in 0..20 { _ = tasks.yield_now() },
    )
  }) fails Interrupted {}
}
