// The picture, and the joints that --picture chooses for it.
import server/scenarios { CommandResult, run_command }
import ../descriptions { Description }
import ../main { refused, run_on, with_tool }

test "the picture is over any two of the arm's joints" with scenarios {
  with_tool(() => {
    expect run_command("elbow.json -s 45").stdout.contains("Joint 3 (up) against joint 2 (across)")
    expect run_command("elbow.json -s 45 --picture 3 1").stdout
      .contains("Joint 1 (up) against joint 3 (across)")
    for joints in ["2 2", "0 1", "1 0", "1 4", "4 1"] {
      expect run_command("elbow.json -s 45 --picture {joints}")
        == refused("--picture takes two different joints of the arm, counted from 1")
    }
  })
}

test "the picture is over joints that are swept" with scenarios {
  defaults = [
    ("1=0", 2, 3),
    ("2=0", 3, 4),
    ("3=0,1=0", 2, 4),
    ("2=0,3=0,5=0", 4, 6),
    ("2=0,3=0,4=0,6=0", 1, 5),
    ("1=0,2=0,3=0,4=0", 5, 6),
  ]
  with_tool(() => {
    for (holds, across, up) in defaults {
      expect run_command("ur5.json -s 360 --hold {holds}").stdout
        .contains("Joint {up} (up) against joint {across} (across)")
    }

    for joints in ["2 3", "3 2"] {
      expect run_command("elbow.json -s 90 --hold 2=0 --picture {joints}")
        == refused("--picture takes joints that are swept, and --hold names one of them")
    }
  })
}

test "a planar arm with its elbow held is drawn over the other two joints" with scenarios {
  description = Description(`
    {"joints": [
      {"length": 0.4, "min": -90, "max": 90},
      {"length": 0.3, "min": -90, "max": 90},
      {"length": 0.1, "min": -90, "max": 90}
    ]}
    `)
  options = "--step 60 --orientation --hold 2=90"
  expected = """
    Joint  Min  Max  Step  Cells
        1  -90   90    60      3
        2   90   90  held      1
        3  -90   90    60      3

    Sweeping 9 cells with a threshold of 0.00049.
    The hand's orientation counts.
    Found no singular cells.

    Joint 3 (up) against joint 1 (across)
     90 +---------------------------------------------------------------+
     30 |...............................................................|
    -30 |...............................................................|
    -90 |...............................................................|
        +---------------------------------------------------------------+
        -90                                                            90
    . clear   1-9 that region   # a later region   * several regions

    """
  with_tool(() => {
    expect run_on(description, options) == CommandResult { stdout: expected }
  })
}

// Joint 2's cells are 50, 50, 50 and 5 degrees wide. In the row from 15 to 65, the singular one
// runs from 55 to 105, which is from 65% to 97% of the way across.
test "a last cell that's cut short doesn't push the others out of place" with scenarios {
  with_tool(() => {
    expect run_command("elbow.json -s 50 --brief").stdout
      .lines()
      .has("  15 |{".".repeat(32)}{"1".repeat(16)}..|")
  })
}
