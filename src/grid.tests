import ./arm { Joint }

fn grid_of(axes: [Axis]) -> Grid? {
  var joints = List<Joint>(), holds: Holds = Map()
  for at, axis in axes {
    if axis.is_held() {
      joints.push(Joint { length: 1.0, min: -1_000_000, max: 1_000_000 })
      holds[at] = axis.min
    } else {
      joints.push(Joint { length: 1.0, min: axis.min, max: axis.max })
    }
  }

  Grid.of(Arm { joints }, axes.map(axis => axis.step), holds)
}

fn edges(axis: Axis) -> List<Degrees> { List.filled_by(axis.cell_count() + 1, n => axis.edge(n)) }

test "a range is split from its lower limit, and the last cell stops at the upper one" {
  expect edges(Axis { min: -10, max: 10, step: 10 }) == [-10, 0, 10]
  expect edges(Axis { min: -10, max: 15, step: 10 }) == [-10, 0, 10, 15]
  expect edges(Axis { min: 1, max: 2, step: 360 }) == [1, 2]
}

test "a step that floats can't hold leaves no sliver of a cell" {
  expect edges(Axis { min: 0.1, max: 0.4, step: 0.1 }) == [0.1, 0.2, 0.3, 0.4]
}

test "a cell's corners are the ends of its spans" {
  axes = [Axis { min: 0, max: 25, step: 10 }, Axis { min: -1, max: 1, step: 1 }]
  grid = grid_of(axes) else panic("it's small")
  expect grid.cells.size() == 6
  expect grid.span(5, 0) == (20, 25) and grid.span(5, 1) == (0, 1)

  poses = grid.corner_offsets().map(offset => grid.pose_at(grid.first_corner(5) + offset).degrees)
  expect poses.map(pose => (pose[0], pose[1]))
    == [(20.0, 0.0), (25.0, 0.0), (20.0, 1.0), (25.0, 1.0)]
}

test "a corner's pose is as near its exact angles as floats can be" (a: Axis, b: Axis, n: Size) {
  grid = grid_of([a, b]) else return
  for corner in [0, n % grid.corners.size(), grid.corners.size() - 1] {
    for joint in 0..2 {
      expect grid.pose_at(corner).degrees[joint] == F64(grid.corner_angle(corner, joint))
    }
  }
}

test "a grid with too many corners to number is refused" {
  widest = Axis { min: -1_000_000, max: 1_000_000, step: 0.000001 }
  expect grid_of([widest, widest]) is none
}

test "a held joint is at exactly its angle, and adds no corners" (angle: Angle, step: Step) {
  swept = Axis { min: 0, max: 25, step: 10 }
  grid = grid_of([swept, Axis { min: angle, max: angle, step }, swept]) else panic("it's small")
  expect grid.cells.size() == 9 and grid.corners.size() == 16 and grid.corner_offsets().size == 4
  for cell in 0..9 { expect grid.span(cell, 1) == (angle, angle) }
  for corner in 0..16 {
    expect grid.pose_at(corner).degrees[1].bits() == F64(angle).bits()
  }
}
