// The picture, and the joints that --picture chooses for it.
import server/scenarios { CommandResult, run_command }
import ../descriptions { Description, planar }
import ../main { refused, run_on, with_tool }

test "the picture is over any two of the arm's joints" with scenarios {
  with_tool(() => {
    expect run_command("elbow.json -s 45").stdout.contains("Joint 3 (up) against joint 2 (across)")
    expect run_command("elbow.json -s 45 --picture 3 1").stdout
      .contains("Joint 1 (up) against joint 3 (across)")
    for joints in ["2 2", "0 1", "1 0", "1 4", "4 1"] {
      expect run_command("elbow.json -s 45 --picture {joints}")
        == refused("--picture takes two different joints of the arm, counted from 1")
    }
  })
}

test "the picture is over joints that are swept" with scenarios {
  defaults = [
    ("1=0", 2, 3),
    ("2=0", 3, 4),
    ("3=0,1=0", 2, 4),
    ("2=0,3=0,5=0", 4, 6),
    ("2=0,3=0,4=0,6=0", 1, 5),
    ("1=0,2=0,3=0,4=0", 5, 6),
  ]
  with_tool(() => {
    for (holds, across, up) in defaults {
      expect run_command("ur5.json -s 360 --hold {holds}").stdout
        .contains("Joint {up} (up) against joint {across} (across)")
    }

    for joints in ["2 3", "3 2"] {
      expect run_command("elbow.json -s 90 --hold 2=0 --picture {joints}")
        == refused("--picture takes joints that are swept, and --hold names one of them")
    }

    expect run_command("elbow.json --step 30 --hold 2=0 --picture 2 3")
      == refused("--picture takes joints that are swept, and --hold names one of them")
  })
}

test "a planar arm with its elbow held is drawn over the other two joints" with scenarios {
  description = Description(`
    {"joints": [
      {"length": 0.4, "min": -90, "max": 90},
      {"length": 0.3, "min": -90, "max": 90},
      {"length": 0.1, "min": -90, "max": 90}
    ]}
    `)
  options = "--step 60 --orientation --hold 2=90"
  expected = """
    Joint  Min  Max  Step  Cells
        1  -90   90    60      3
        2   90   90  held      1
        3  -90   90    60      3

    Sweeping 9 cells with a threshold of 0.00049.
    The hand's orientation counts.
    Found no singular cells.

    Joint 3 (up) against joint 1 (across)
     90 +---------------------------------------------------------------+
     30 |...............................................................|
    -30 |...............................................................|
    -90 |...............................................................|
        +---------------------------------------------------------------+
        -90                                                            90
    . clear   1-9 that region   # a later region   * several regions

    """
  with_tool(() => {
    expect run_on(description, options) == CommandResult { stdout: expected }
  })
}

// Joint 2's cells are 50, 50, 50 and 5 degrees wide. In the row from 15 to 65, the singular one
// runs from 55 to 105, which is from 65% to 97% of the way across.
test "a last cell that's cut short doesn't push the others out of place" with scenarios {
  with_tool(() => {
    expect run_command("elbow.json -s 50 --brief").stdout
      .lines()
      .has("  15 |{".".repeat(32)}{"1".repeat(16)}..|")
  })
}

test "the regions after the ninth are listed, and are drawn without their numbers" with scenarios {
  description = planar
    .with_joint(1, "length: 400, min: 0, max: 70")
    .with_joint(2, "length: 300, min: -1000, max: 1100.5")
  options = "--step 1,12.25 --brief --tasks 3"
  expected = """
    Joint    Min     Max   Step  Cells
        1      0      70      1     70
        2  -1000  1100.5  12.25    172

    Sweeping 12,040 cells with a threshold of 490.
    Found 840 singular cells in 12 regions.

    Region 1: 70 cells within [0, 70] [-902, -889.75]
      smallest |determinant| 4187.94
      with the joints at (0, -902)
      and the hand at (100.182752, 10.469849, 0)

    Region 2: 70 cells within [0, 70] [-730.5, -718.25]
      smallest |determinant| 3664.62
      with the joints at (0, -718.25)
      and the hand at (699.860077, 9.161554, 0)

    Region 3: 70 cells within [0, 70] [-546.75, -534.5]
      smallest |determinant| 11501.5
      with the joints at (0, -534.5)
      and the hand at (101.38114, -28.753726, 0)

    Region 4: 70 cells within [0, 70] [-363, -350.75]
      smallest |determinant| 6280.31
      with the joints at (0, -363)
      and the hand at (699.58886, -15.700787, 0)

    Region 5: 70 cells within [0, 70] [-191.5, -179.25]
      smallest |determinant| 1570.75
      with the joints at (0, -179.25)
      and the hand at (100.025702, -3.926879, 0)

    Region 6: 70 cells within [0, 70] [-7.75, 4.5]
      smallest |determinant| 9415.09
      with the joints at (0, 4.5)
      and the hand at (699.0752, 23.537729, 0)

    Region 7: 70 cells within [0, 70] [176, 188.25]
      smallest |determinant| 8370.78
      with the joints at (0, 176)
      and the hand at (100.730785, 20.926942, 0)

    Region 8: 70 cells within [0, 70] [359.75, 372]
      smallest |determinant| 523.597
      with the joints at (0, 359.75)
      and the hand at (699.997144, -1.308993, 0)

    Region 9: 70 cells within [0, 70] [531.25, 543.5]
      smallest |determinant| 7325.82
      with the joints at (0, 543.5)
      and the hand at (100.55956, -18.314562, 0)

    Region 10: 70 cells within [0, 70] [715, 727.25]
      smallest |determinant| 10458.7
      with the joints at (0, 715)
      and the hand at (698.858409, -26.146723, 0)

    Region 11: 70 cells within [0, 70] [898.75, 911]
      smallest |determinant| 2617.79
      with the joints at (0, 898.75)
      and the hand at (100.071392, 6.544466, 0)

    Region 12: 70 cells within [0, 70] [1070.25, 1082.5]
      smallest |determinant| 5234.33
      with the joints at (0, 1082.5)
      and the hand at (699.714466, 13.085816, 0)

    Joint 2 (up) against joint 1 (across)
    1100.5 +-----------------------------------+
      1058 |###################################|
       960 |...................................|
       862 |###################################|
       764 |...................................|
       666 |###################################|
       568 |...................................|
       470 |99999999999999999999999999999999999|
       372 |...................................|
       274 |88888888888888888888888888888888888|
       176 |77777777777777777777777777777777777|
        78 |...................................|
       -20 |66666666666666666666666666666666666|
      -118 |...................................|
      -216 |55555555555555555555555555555555555|
      -314 |...................................|
      -412 |44444444444444444444444444444444444|
      -510 |...................................|
      -608 |33333333333333333333333333333333333|
      -706 |...................................|
      -804 |22222222222222222222222222222222222|
      -902 |11111111111111111111111111111111111|
     -1000 |...................................|
           +-----------------------------------+
           0                                  70
    . clear   1-9 that region   # a later region   * several regions

    """
  with_tool(() => {
    expect run_on(description, options) == CommandResult { stdout: expected }
  })
}
