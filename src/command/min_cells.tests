// Leaving small regions out of the report, with --min-cells.
import server/scenarios { CommandResult, run_command }
import ../descriptions { flat, puma, ur5 }
import ../main { refused, run_on, with_tool }

// The report from its Found line up to the picture.
fn findings(options: Str) -> Text {
  result = run_command(options)
  expect result.exit_code == 0 and result.stderr == ""
  rest = result.stdout.cut_text("\nFound").1 else panic("every report has that line")
  "Found" + rest.cut_text("\nJoint").0
}

// The two regions have 66 cells and 5.
test "--min-cells leaves out the smaller regions, and the rest read as before" with scenarios {
  found = "Found 71 singular cells in 2 regions.\n"
  with_tool(() => {
    for options in ["elbow.json -s 360,5,10", "elbow.json -s 360,5,10 --brief"] {
      first_region = findings(options).trim_prefix(found).cut_text("\nRegion 2").0
      expect first_region.starts_with("\nRegion 1: 66 cells")
      for count in [6, 66] {
        expect findings("{options} --min-cells {count}")
          == "{found}Left out 1 region with fewer than {count} cells.\n{first_region}"
      }

      for (count, written) in [(67, "67"), (Int.max_value(), "9,223,372,036,854,775,807")] {
        expect findings("{options} --min-cells {count}")
          == "{found}Left out 2 regions with fewer than {written} cells.\n"
      }
    }
  })
}

test "if --min-cells leaves nothing out, the report is as before" with scenarios {
  with_tool(() => {
    report = run_command("elbow.json -s 360,5,10")
    expect run_command("elbow.json -s 360,5,10 --min-cells 1") == report
    expect run_command("elbow.json -s 360,5,10 --min-cells 5") == report
    expect run_on(flat, "-s 360 --min-cells 1000") == run_on(flat, "-s 360")
  })
}

test "with no singular cells, nothing is said to be left out" with scenarios {
  description = puma.with_joint(2, "min: -40, max: 0").with_joint(3, "min: -30, max: 10")
  options = "--step 20 --orientation --hold 1=0,4=0,5=45,6=0 --min-cells 1000"
  expected = """
    Joint  Min  Max  Step  Cells
        1    0    0  held      1
        2  -40    0    20      2
        3  -30   10    20      2
        4    0    0  held      1
        5   45   45  held      1
        6    0    0  held      1

    Sweeping 4 cells with a threshold of 0.000748985.
    The hand's orientation counts.
    Found no singular cells.

    Joint 3 (up) against joint 2 (across)
     10 +----------------------------------------------------------------+
    -10 |................................................................|
    -30 |................................................................|
        +----------------------------------------------------------------+
        -40                                                              0
    . clear   1-9 that region   # a later region   * several regions

    """
  with_tool(() => {
    expect run_on(description, options) == CommandResult { stdout: expected }
  })
}

test "a region that's left out is drawn, but without its number" with scenarios {
  with_tool(() => {
    lines = run_command("elbow.json -s 50 --hold 1=0 --min-cells 2").stdout
      .lines()
      .map(line => Text(line))
    expect lines.filter(line => line.ends_with("|")) == [
      " 115 |................1111111111111111..................|",
      "  65 |................11111111111111111111111111111111..|",
      "  15 |................................1111111111111111..|",
      " -35 |11111111111111111111111111111111111111111111111111|",
      " -85 |................................................11|",
      "-135 |################..................................|",
    ]
  })
}

test "a region that's left out still counts in the Found line" with scenarios {
  options = "--step 50 --hold 1=0 --brief --min-cells 2"
  expected = """
    Joint   Min  Max  Step  Cells
        1     0    0  held      1
        2   -45  110    50      4
        3  -135  135    50      6

    Sweeping 24 cells with a threshold of 0.000474552.
    Found 10 singular cells in 2 regions.
    Left out 1 region with fewer than 2 cells.

    Region 1: 9 cells within [0, 0] [-45, 110] [-85, 135]
      smallest |determinant| 0.000726398
      with the joints at (0, 105, -35)
      and the hand at (0.008415, 0, 1.414241)

    Joint 3 (up) against joint 2 (across)
     135 +--------------------------------------------------+
     115 |................1111111111111111..................|
      65 |................11111111111111111111111111111111..|
      15 |................................1111111111111111..|
     -35 |11111111111111111111111111111111111111111111111111|
     -85 |................................................11|
    -135 |################..................................|
         +--------------------------------------------------+
         -45                                              110
    . clear   1-9 that region   # a later region   * several regions

    """
  with_tool(() => {
    expect run_command("elbow.json {options}") == CommandResult { stdout: expected }
  })
}

test "a PUMA's regions of exactly --min-cells cells are listed" with scenarios {
  description = puma
    .with_joint(2, "min: -90, max: -70")
    .with_joint(3, "min: -85, max: -40")
    .with_joint(4, "min: -261, max: 256")
  options = "--step 30,10,15,15,30,30 --hold 1=0,5=60,6=0 --min-cells 3"
  expected = """
    Joint   Min  Max  Step  Cells
        1     0    0  held      1
        2   -90  -70    10      2
        3   -85  -40    15      3
        4  -261  256    15     35
        5    60   60  held      1
        6     0    0  held      1

    Sweeping 210 cells with a threshold of 0.00089626.
    Warning: 6 joints move the hand in 3 directions, so the determinant has no sign.
    A singular pose is found only if a corner near it is below the threshold.
    Found 10 singular cells in 4 regions.
    Left out 2 regions with fewer than 3 cells.

    Region 1: 3 cells within [0, 0] [-90, -80] [-85, -70] [-126, -81] [60, 60] [0, 0]
      smallest |determinant| 0.000745832
      with the joints at (0, -90, -85, -111, 60, 0)
      and the hand at (0.002538, -0.104774, -0.221334)
        [0, 0] [-90, -80] [-85, -70] [-126, -111] [60, 60] [0, 0]  0.000745832  below threshold
        [0, 0] [-90, -80] [-85, -70] [-111,  -96] [60, 60] [0, 0]  0.000745832  below threshold
        [0, 0] [-90, -80] [-85, -70] [ -96,  -81] [60, 60] [0, 0]  0.000816626  below threshold

    Region 2: 3 cells within [0, 0] [-90, -80] [-85, -70] [84, 129] [60, 60] [0, 0]
      smallest |determinant| 0.000601284
      with the joints at (0, -90, -85, 99, 60, 0)
      and the hand at (0.012294, -0.19795, -0.220481)
        [0, 0] [-90, -80] [-85, -70] [  84,   99] [60, 60] [0, 0]  0.000601284  below threshold
        [0, 0] [-90, -80] [-85, -70] [  99,  114] [60, 60] [0, 0]  0.000601284  below threshold
        [0, 0] [-90, -80] [-85, -70] [ 114,  129] [60, 60] [0, 0]  0.000855303  below threshold

    Joint 3 (up) against joint 2 (across)
    -40 +----------------------------------------------------------------+
    -55 |................................................................|
    -70 |................................................................|
    -85 |********************************................................|
        +----------------------------------------------------------------+
        -90                                                            -70
    . clear   1-9 that region   # a later region   * several regions

    """
  with_tool(() => {
    expect run_on(description, options) == CommandResult { stdout: expected }
  })
}

test "a UR5's region of 2 cells is left out at 3, and listed at 2" with scenarios {
  description = ur5
    .with_joint(3, "min: 160, max: 180")
    .with_joint(4, "min: -90, max: -60")
    .with_joint(5, "min: -170, max: 170")
  options = "--step 30,30,5,15,20,30 --hold 1=0,2=45,6=0 --brief"
  expected = """
    Joint   Min  Max  Step  Cells
        1     0    0  held      1
        2    45   45  held      1
        3   160  180     5      4
        4   -90  -60    15      2
        5  -170  170    20     17
        6     0    0  held      1

    Sweeping 136 cells with a threshold of 0.00100438.
    Warning: 6 joints move the hand in 3 directions, so the determinant has no sign.
    A singular pose is found only if a corner near it is below the threshold.
    Found 14 singular cells in 3 regions.
    Left out 1 region with fewer than 3 cells.

    Region 1: 8 cells within [0, 0] [45, 45] [170, 180] [-90, -60] [-30, 30] [0, 0]
      smallest |determinant| 0.000639329
      with the joints at (0, 45, 180, -75, 10, 0)
      and the hand at (0.036544, -0.1902, 0.140825)

    Region 2: 4 cells within [0, 0] [45, 45] [170, 180] [-90, -60] [-170, -150] [0, 0]
      smallest |determinant| 0.00035811
      with the joints at (0, 45, 180, -90, -170, 0)
      and the hand at (0.033664, -0.0281, 0.143034)

    Joint 4 (up) against joint 3 (across)
    -60 +----------------------------------------------------------------+
    -75 |................................********************************|
    -90 |................................2222222222222222****************|
        +----------------------------------------------------------------+
        160                                                            180
    . clear   1-9 that region   # a later region   * several regions

    """
  third = """
    Region 3: 2 cells within [0, 0] [45, 45] [175, 180] [-90, -60] [150, 170] [0, 0]
      smallest |determinant| 0.000520201
      with the joints at (0, 45, 180, -90, 170, 0)
      and the hand at (0.053875, -0.0281, 0.122823)


    """
  whole = expected
    .replace("Left out 1 region with fewer than 3 cells.\n", "")
    .replace("Joint 4 (up)", "{third}Joint 4 (up)")
  with_tool(() => {
    expect run_on(description, "{options} --min-cells 3") == CommandResult { stdout: expected }
    expect run_on(description, "{options} --min-cells 2") == CommandResult { stdout: whole }
  })
}

test "--min-cells works with --orientation and --picture" with scenarios {
  description = ur5
    .with_joint(2, "min: -125, max: -80")
    .with_joint(3, "min: -170, max: 170")
    .with_joint(4, "min: 130, max: 160")
  options = "--step 30,15,15,10,30,30 --orientation --hold 1=0,5=-30,6=0 --picture 4 2 --brief --min-cells 5"
  expected = """
    Joint   Min  Max  Step  Cells
        1     0    0  held      1
        2  -125  -80    15      3
        3  -170  170    15     23
        4   130  160    10      3
        5   -30  -30  held      1
        6     0    0  held      1

    Sweeping 207 cells with a threshold of 0.000776549.
    The hand's orientation counts.
    Found 50 singular cells in 3 regions.
    Left out 1 region with fewer than 5 cells.

    Region 1: 39 cells within [0, 0] [-125, -80] [-20, 100] [130, 160] [-30, -30] [0, 0]
      smallest |determinant| 8.68761e-05
      with the joints at (0, -95, 25, 160, -30, 0)
      and the hand at (-0.002466, -0.180424, 0.922286)

    Region 2: 9 cells within [0, 0] [-125, -80] [-170, -155] [130, 160] [-30, -30] [0, 0]
      smallest |determinant| 6.22441e-05
      with the joints at (0, -95, -170, 130, -30, 0)
      and the hand at (-0.024797, -0.180424, 0.159615)

    Joint 2 (up) against joint 4 (across)
     -80 +---------------------------------------------------------------+
     -95 |***************************************************************|
    -110 |***************************************************************|
    -125 |***************************************************************|
         +---------------------------------------------------------------+
         130                                                           160
    . clear   1-9 that region   # a later region   * several regions

    """
  with_tool(() => {
    expect run_on(description, options) == CommandResult { stdout: expected }
  })
}

test "--min-cells has to be a whole number, and at least 1" with scenarios {
  with_tool(() => {
    for count in ["0", "-1"] {
      expect run_on(puma, "--step 90 --min-cells {count}")
        == refused("--min-cells must be at least 1 (see --help)")
    }

    for count in ["2.5", "x", "1,000", `""`] {
      expect run_on(puma, "--step 90 --min-cells {count}")
        == refused("--min-cells has to be an integer (see --help)")
    }

    expect run_on(puma, "--step 90 --min-cells 9223372036854775808")
      == refused("--min-cells is out of range (see --help)")
  })
}
