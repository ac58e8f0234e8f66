// The arm's description, and the reach that it gives.
import server/scenarios { CommandResult, run_command }
import ../descriptions { Description, point, ur5 }
import ../main { refused, run_on, ur5_slice, with_tool }

test "a description that can't be used is refused" with scenarios {
  with_tool(() => {
    expect run_command("x -s 5") == refused(`"x": no such file or folder`)
    scenarios.write_file("bad.json", `{"joints":[]}`)
    expect run_command("bad.json -s 5") == refused(`bad.json: "joints": must list 2 to 8 joints`)
    expect run_on(point, "-s 5")
      == refused("the arm has no reach to set a threshold by, so give a --threshold")
  })
}

// The first two axes are both upright, so the column's height can be either joint's offset.
test "a column under the arm doesn't change which cells are found" with scenarios {
  boom = Description(`
    {"joints": [
      {"length": 0.3, "min": -150, "max": 150},
      {"length": 0.2, "twist": 90, "min": -150, "max": 150},
      {"length": 0.1, "min": -150, "max": 150}
    ]}
    `)
  with_tool(() => {
    for (first, second) in [(0, 0), (1, 0), (0, 1)] {
      raised = boom.with_joint(1, "offset: {first}").with_joint(2, "offset: {second}")
      expect run_on(raised, "-s 360,10,10 --brief").stdout.lines()[5..7] == [
        "Sweeping 900 cells with a threshold of 0.000216.",
        "Found 180 singular cells in 1 region.",
      ]
    }
  })
}

// Joint 3's axis is tilted by 0.1 degrees, which moves the hand by under a millimeter.
test "a calibrated UR5 has the UR5's singular cells" with scenarios {
  calibrated = ur5
    .with_joint(2, "length: 0, offset: 243.506816, twist: 0.1, angle_offset: 90")
    .with_joint(3, "offset: -243.507187, angle_offset: -90")
  with_tool(() => {
    expect run_on(calibrated, "{ur5_slice} --brief").stdout
      .contains("Found 124 singular cells in 1 region.")
  })
}

test "a UR5 with the least tilt that can be written has the UR5's threshold" with scenarios {
  description = ur5
    .with_joint(2, "length: 0, offset: 24350706.29306, twist: 1e-06, angle_offset: 90")
    .with_joint(3, "offset: -24350706.29306, angle_offset: -90, min: 45, max: 135")
    .with_joint(5, "min: 45, max: 135")
  expected = """
    Joint  Min  Max  Step  Cells
        1    0    0  held      1
        2  -60  -60  held      1
        3   45  135  22.5      4
        4  -90  -90  held      1
        5   45  135  22.5      4
        6    0    0  held      1

    Sweeping 16 cells with a threshold of 0.000776549.
    The hand's orientation counts.
    Found no singular cells.

    Joint 5 (up) against joint 3 (across)
      135 +----------------------------------------------------------------+
    112.5 |................................................................|
       90 |................................................................|
     67.5 |................................................................|
       45 |................................................................|
          +----------------------------------------------------------------+
          45                                                             135
    . clear   1-9 that region   # a later region   * several regions

    """
  with_tool(() => {
    expect run_on(description, ur5_slice) == CommandResult { stdout: expected }
  })
}
