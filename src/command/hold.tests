// Keeping joints at one angle, with --hold.
import server/scenarios { CommandResult, run_command }
import ../descriptions { Description, puma, ur5 }
import ../main { refused, run_on, with_tool }

test "a joint can be held without --orientation" with scenarios {
  options = "--step 50 --hold 1=160 --brief"
  expected = """
    Joint   Min  Max  Step  Cells
        1   160  160  held      1
        2   -45  110    50      4
        3  -135  135    50      6

    Sweeping 24 cells with a threshold of 0.000474552.
    Found 10 singular cells in 2 regions.

    Region 1: 9 cells within [160, 160] [-45, 110] [-85, 135]
      smallest |determinant| 0.000726398
      with the joints at (160, 105, -35)
      and the hand at (-0.007907, 0.002878, 1.414241)

    Region 2: 1 cell within [160, 160] [-45, 5] [-135, -85]
      smallest |determinant| 0.00488935
      with the joints at (160, -45, -135)
      and the hand at (0.043173, -0.015714, 0.365944)

    Joint 3 (up) against joint 2 (across)
     135 +--------------------------------------------------+
     115 |................1111111111111111..................|
      65 |................11111111111111111111111111111111..|
      15 |................................1111111111111111..|
     -35 |11111111111111111111111111111111111111111111111111|
     -85 |................................................11|
    -135 |2222222222222222..................................|
         +--------------------------------------------------+
         -45                                              110
    . clear   1-9 that region   # a later region   * several regions

    """
  with_tool(() => {
    expect run_command("elbow.json {options}") == CommandResult { stdout: expected }
  })
}

test "a PUMA's shoulder and elbow are mapped with its wrist held" with scenarios {
  options = "--step 20 --orientation --hold 1=0,4=0,5=45,6=0 --brief"
  expected = """
    Joint   Min  Max  Step  Cells
        1     0    0  held      1
        2  -110  110    20     11
        3  -135  135    20     14
        4     0    0  held      1
        5    45   45  held      1
        6     0    0  held      1

    Sweeping 154 cells with a threshold of 0.000748985.
    The hand's orientation counts.
    Found 44 singular cells in 1 region.

    Region 1: 44 cells within [0, 0] [-110, 110] [-135, 135] [0, 0] [45, 45] [0, 0]
      smallest |determinant| 0.000118113
      with the joints at (0, 10, 85, 0, 45, 0)
      and the hand at (-0.042682, -0.15005, 0.686472)

    Joint 3 (up) against joint 2 (across)
     135 +-------------------------------------------------------+
     125 |....................11111..............................|
     105 |....................111111111111111....................|
      85 |...............111111111111111111111111111111..........|
      65 |...............111111111111111111111111111111..........|
      45 |..............................11111....................|
      25 |..............................1111111111...............|
       5 |...................................11111...............|
     -15 |...................................1111111111..........|
     -35 |........................................11111..........|
     -55 |11111...................................1111111111.....|
     -75 |11111........................................11111.....|
     -95 |1111111111111111111111111111111111111111111111111111111|
    -115 |.....11111........................................11111|
    -135 |.....1111111111...................................11111|
         +-------------------------------------------------------+
         -110                                                  110
    . clear   1-9 that region   # a later region   * several regions

    """
  with_tool(() => {
    expect run_on(puma, options) == CommandResult { stdout: expected }
  })
}

test "a seven-axis arm's held joints still count in the warning" with scenarios {
  description = Description(`
    {"joints": [
      {"length": 0, "offset": 0.34, "twist": -90, "min": -170, "max": 170},
      {"length": 0, "offset": 0, "twist": 90, "min": 10, "max": 90},
      {"length": 0, "offset": 0.4, "twist": 90, "min": -170, "max": 170},
      {"length": 0, "offset": 0, "twist": -90, "min": -39, "max": 41},
      {"length": 0, "offset": 0.4, "twist": -90, "min": -170, "max": 170},
      {"length": 0, "offset": 0, "twist": 90, "min": -120, "max": 120},
      {"length": 0, "offset": 0.126, "twist": 0, "min": -175, "max": 175}
    ]}
    `)
  options = "--step 1,40,1,20,1,1,1 --orientation --hold 1=0,3=30,5=20,6=60,7=0 --threshold 0.005 --picture 4 2"
  expected = """
    Joint  Min  Max  Step  Cells
        1    0    0  held      1
        2   10   90    40      2
        3   30   30  held      1
        4  -39   41    20      4
        5   20   20  held      1
        6   60   60  held      1
        7    0    0  held      1

    Sweeping 8 cells with a threshold of 0.005.
    The hand's orientation counts.
    Warning: 7 joints move the hand in 6 directions, so the determinant has no sign.
    A singular pose is found only if a corner near it is below the threshold.
    Found 4 singular cells in 1 region.

    Region 1: 4 cells within [0, 0] [10, 90] [30, 30] [-19, 21] [20, 20] [60, 60] [0, 0]
      smallest |determinant| 0.000464087
      with the joints at (0, 10, 30, 1, 20, 60, 0)
      and the hand at (0.212327, 0.079542, 1.18062)
        [0, 0] [10, 50] [30, 30] [-19,   1] [20, 20] [60, 60] [0, 0]  0.000464087  below threshold
        [0, 0] [50, 90] [30, 30] [-19,   1] [20, 20] [60, 60] [0, 0]  0.00208422   below threshold
        [0, 0] [10, 50] [30, 30] [  1,  21] [20, 20] [60, 60] [0, 0]  0.000464087  below threshold
        [0, 0] [50, 90] [30, 30] [  1,  21] [20, 20] [60, 60] [0, 0]  0.00208422   below threshold

    Joint 2 (up) against joint 4 (across)
    90 +----------------------------------------------------------------+
    50 |................11111111111111111111111111111111................|
    10 |................11111111111111111111111111111111................|
       +----------------------------------------------------------------+
       -39                                                             41
    . clear   1-9 that region   # a later region   * several regions

    """
  with_tool(() => {
    expect run_on(description, options) == CommandResult { stdout: expected }
  })
}

test "a held joint's step has to be valid, and changes nothing" with scenarios {
  with_tool(() => {
    report = run_command("elbow.json --step 90,50,90 --hold 2=10")
    expect report.stdout.contains("] [10, 10] [")
    expect run_command("elbow.json --step 90,0.000001,90 --hold 2=10") == report
    expect run_command("elbow.json --step 90,0,90 --hold 2=10")
      == refused("--step takes degrees above 0 and up to 1000000, with at most 6 decimal places")
    expect run_command("elbow.json --step 90,90 --hold 2=10")
      == refused("--step takes one size, or one for each joint")
  })
}

test "holds may come in any order, with spaces, or in several options" with scenarios {
  with_tool(() => {
    report = run_command("ur5.json -s 120 --hold 1=0,5=-45.5")
    expect report.exit_code == 0
    expect run_command(`ur5.json -s 120 --hold "5 = -45.50, 1 = -0"`) == report
    expect run_command("ur5.json -s 120 --hold 5=-45.5 --hold 1=0") == report
  })
}

test "a joint can be held at either limit, and no further" with scenarios {
  bad_angle = "--hold takes degrees within the joint's limits, with at most 6 decimal places"
  with_tool(() => {
    for angle in ["-45", "110", "0.000001"] {
      expect run_command("elbow.json -s 90 --hold 2={angle}").exit_code == 0
    }

    for angle in ["-45.000001", "110.000001", "0.0000001", "1e7", "1e99", "", "x", "nan", "1=2"] {
      expect run_command("elbow.json -s 90 --hold 2={angle}") == refused(bad_angle)
    }

    expect run_on(puma, "--step 30 --orientation --hold 1=0,5=100.5") == refused(bad_angle)
  })
}

test "a hold that can't be used is refused" with scenarios {
  with_tool(() => {
    for holds in ["", "1", "1=0,", "1:0"] {
      expect run_command("ur5.json -s 90 --hold={holds}")
        == refused("--hold takes JOINT=DEGREES, with commas between, as in 1=0,5=-45.5")
    }

    for joint in ["0", "7", "-1", "-9223372036854775808", "1.5", "x", ""] {
      expect run_command("ur5.json -s 90 --hold={joint}=0")
        == refused("--hold takes joints of the arm, counted from 1")
    }

    for holds in ["1=0,1=0", "1=0,2=0,01=5", "1=0 --hold 1=5"] {
      expect run_command("ur5.json -s 90 --hold {holds}") == refused("--hold names a joint twice")
    }

    for (name, holds) in [("planar", "1=0"), ("elbow", "1=0,3=0"), ("elbow", "1=0,2=0,3=0")] {
      expect run_command("{name}.json -s 90 --hold {holds}")
        == refused("--hold has to leave at least two joints to sweep")
    }
  })
}
