// The arm's description, and the reach that it gives.
import server/scenarios { CommandResult, run_command }
import ../descriptions { Description, elbow, planar, point, ur5 }
import ../main { refused, run_on, ur5_slice, with_tool }

test "a description that can't be used is refused" with scenarios {
  with_tool(() => {
    expect run_command("x -s 5") == refused(`"x": no such file or folder`)
    scenarios.write_file("bad.json", `{"joints":[]}`)
    expect run_command("bad.json -s 5") == refused(`bad.json: "joints": must list 2 to 8 joints`)
    expect run_on(point, "-s 5")
      == refused("the arm has no reach to set a threshold by, so give a --threshold")
  })
}

test "a name that's misspelled is refused" with scenarios {
  with_tool(() => {
    expect run_on(planar.with_joint(2, "twsit: 90, min: -90, max: 90"), "--step 30")
      == refused(`arm.json: "joints[1]": line 1: twsit isn't allowed here. Did you mean twist?`)
  })
}

test "an offset along the first axis isn't a reach to set a threshold by" with scenarios {
  with_tool(() => {
    expect run_on(point.with_joint(1, "offset: 1").with_joint(2, "min: -90, max: 90"), "--step 30")
      == refused("the arm has no reach to set a threshold by, so give a --threshold")
  })
}

// The first two axes are both upright, so the column's height can be either joint's offset.
test "a column under the arm doesn't change which cells are found" with scenarios {
  boom = Description(`
    {"joints": [
      {"length": 0.3, "min": -150, "max": 150},
      {"length": 0.2, "twist": 90, "min": -150, "max": 150},
      {"length": 0.1, "min": -150, "max": 150}
    ]}
    `)
  with_tool(() => {
    for (first, second) in [(0, 0), (1, 0), (0, 1)] {
      raised = boom.with_joint(1, "offset: {first}").with_joint(2, "offset: {second}")
      expect run_on(raised, "-s 360,10,10 --brief").stdout.lines()[5..7] == [
        "Sweeping 900 cells with a threshold of 0.000216.",
        "Found 180 singular cells in 1 region.",
      ]
    }
  })
}

// Joint 3's axis is tilted by 0.1 degrees, which moves the hand by under a millimeter.
test "a calibrated UR5 has the UR5's singular cells" with scenarios {
  calibrated = ur5
    .with_joint(2, "length: 0, offset: 243.506816, twist: 0.1, angle_offset: 90")
    .with_joint(3, "offset: -243.507187, angle_offset: -90")
  with_tool(() => {
    expect run_on(calibrated, "{ur5_slice} --brief").stdout
      .contains("Found 124 singular cells in 1 region.")
  })
}

test "a UR5 with the least tilt that can be written has the UR5's threshold" with scenarios {
  description = ur5
    .with_joint(2, "length: 0, offset: 24350706.29306, twist: 1e-06, angle_offset: 90")
    .with_joint(3, "offset: -24350706.29306, angle_offset: -90, min: 45, max: 135")
    .with_joint(5, "min: 45, max: 135")
  expected = """
    Joint  Min  Max  Step  Cells
        1    0    0  held      1
        2  -60  -60  held      1
        3   45  135  22.5      4
        4  -90  -90  held      1
        5   45  135  22.5      4
        6    0    0  held      1

    Sweeping 16 cells with a threshold of 0.000776549.
    The hand's orientation counts.
    Found no singular cells.

    Joint 5 (up) against joint 3 (across)
      135 +----------------------------------------------------------------+
    112.5 |................................................................|
       90 |................................................................|
     67.5 |................................................................|
       45 |................................................................|
          +----------------------------------------------------------------+
          45                                                             135
    . clear   1-9 that region   # a later region   * several regions

    """
  with_tool(() => {
    expect run_on(description, ur5_slice) == CommandResult { stdout: expected }
  })
}

test "axes that are 20 degrees from parallel count partly as one run" with scenarios {
  description = elbow.with_joint(2, "offset: 0.2, twist: 20").with_joint(3, "offset: -0.15")
  options = "--step 360,40,45 --brief"
  expected = """
    Joint   Min  Max  Step  Cells
        1  -160  160   360      1
        2   -45  110    40      4
        3  -135  135    45      6

    Sweeping 24 cells with a threshold of 0.000552728.
    Found 10 singular cells in 2 regions.

    Region 1: 9 cells within [-160, 160] [-45, 110] [-90, 135]
      smallest |determinant| 0.00164211
      with the joints at (-160, 35, 135)
      and the hand at (-0.036636, 0.139579, 1.007214)

    Region 2: 1 cell within [-160, 160] [-45, -5] [-135, -90]
      smallest |determinant| 7.93263e-05
      with the joints at (-160, -45, -135)
      and the hand at (0.007923, -0.024359, 0.412775)

    Joint 3 (up) against joint 2 (across)
     135 +--------------------------------------------------------------+
      90 |................11111111111111111111111111111111..............|
      45 |................................1111111111111111..............|
       0 |11111111111111111111111111111111111111111111111111111111111111|
     -45 |................................................11111111111111|
     -90 |................................................11111111111111|
    -135 |2222222222222222..............................................|
         +--------------------------------------------------------------+
         -45                                                          110
    . clear   1-9 that region   # a later region   * several regions

    """
  with_tool(() => {
    expect run_on(description, options) == CommandResult { stdout: expected }
  })
}

test "with --orientation, an arm that's all one tilted run is measured from its base"
    with scenarios {
  description = Description(`
    {"joints": [
      {"length": 0.4, "offset": 2, "twist": 8, "min": -90, "max": 90},
      {"length": 0.3, "twist": 171, "min": -40, "max": 40},
      {"length": 0.1, "twist": 9, "min": -40, "max": 80},
      {"length": 0.1, "offset": 0.1, "twist": -10, "min": -90, "max": 90},
      {"length": 0.1, "twist": 7, "min": -90, "max": 90},
      {"length": 0.05, "min": -90, "max": 90}
    ]}
    `)
  options = "--step 40 --orientation --hold 1=0,4=0 --hold 5=0,6=0 --brief"
  expected = """
    Joint  Min  Max  Step  Cells
        1    0    0  held      1
        2  -40   40    40      2
        3  -40   80    40      3
        4    0    0  held      1
        5    0    0  held      1
        6    0    0  held      1

    Sweeping 6 cells with a threshold of 0.00598447.
    The hand's orientation counts.
    Found 6 singular cells in 1 region.

    Region 1: 6 cells within [0, 0] [-40, 40] [-40, 80] [0, 0] [0, 0] [0, 0]
      smallest |determinant| 0
      with the joints at (0, 0, 0, 0, 0, 0)
      and the hand at (1.05, 0.013917, 1.900973)

    Joint 3 (up) against joint 2 (across)
     80 +----------------------------------------------------------------+
     40 |1111111111111111111111111111111111111111111111111111111111111111|
      0 |1111111111111111111111111111111111111111111111111111111111111111|
    -40 |1111111111111111111111111111111111111111111111111111111111111111|
        +----------------------------------------------------------------+
        -40                                                             40
    . clear   1-9 that region   # a later region   * several regions

    """
  with_tool(() => {
    expect run_on(description, options) == CommandResult { stdout: expected }
  })
}
