import ./arm { Joint }
import ./grid { Step }
import ./model
import ./regions
import ./space { SingularCell }

// Corner 9 is at (30, 0, 90), where the upper arm is level and the forearm points straight up. So
// the hand is 0.4 out along 30 degrees, and 0.5 + 0.3 high.
test "a region's summary has its number, its extent, and the pose and hand at its named corner" {
  robot = Arm {
    joints: [
      Joint { length: 0.0, offset: 0.5, twist: 90, min: -15, max: 30 },
      Joint { length: 0.4, min: -22.5, max: 10 },
      Joint { length: 0.3, min: 45, max: 90 },
    ],
  }

  grid = Grid.of(robot, [Step(45), Step(22.5), Step(45)]) else panic("it's small")
  cells: List<SingularCell> = [
    SingularCell { number: 0, reason: :changes_sign, named_corner: 0, smallest: 0.5 },
    SingularCell { number: 1, reason: :changes_sign, named_corner: 9, smallest: 0.048 },
  ]

  found = regions.group(model.map_of(2, cells), grid.cells)
  expect region_summary(Kinematics(robot, :moving), grid, 7, found[0]) == """

    Region 7: 2 cells within [-15, 30] [-22.5, 10] [45, 90]
      smallest |determinant| 0.048
      with the joints at (30, 0, 90)
      and the hand at (0.34641, 0.2, 0.8)

    """
}

test distance {
  -1e-17     => "0"
  -0.0000126 => "-0.000013"
  8e9        => "8000000000"
}

// The lower limit, the upper limit and the step each take a turn at having the most places.
test "a listed angle keeps all its decimal places" {
  expect edges_text(Axis { min: -0.25, max: 10, step: 10 }) == ["-0.25", " 9.75", "10.00"]
  expect edges_text(Axis { min: -10, max: 0.5, step: 10 }) == ["-10.0", "  0.0", "  0.5"]
  expect edges_text(Axis { min: 99, max: 100, step: 0.999999 })
    == [" 99.000000", " 99.999999", "100.000000"]
}

fn edges_text(axis: Axis) -> List<Text> {
  List.filled_by(axis.cell_count() + 1, n => AngleColumn(axis).text(axis.edge(n)))
}
