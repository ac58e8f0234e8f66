// These tests run the real main on a simulated machine.
import server/scenarios { CommandResult, run_command, start_command }
import ./descriptions { Description, elbow, flat, planar, point, puma, ur5 }

// The examples are on the machine just as they're written.
const examples = embed "../examples/"

fn with_tool(scene: fn()) {
  scenarios.run(main, autostart: false, files: examples, scene)
}

fn run_on(description: Description, options: Str) -> CommandResult {
  scenarios.write_file("arm.json", description.json())
  run_command("arm.json {options}")
}

fn refused(message: Str) -> CommandResult {
  CommandResult { exit_code: 2, stderr: "sweep: {message}\n" }
}

// The determinant is 0.12 sin(joint 2), which changes sign in the cells from -30 to 30.
test "a planar arm is singular where its elbow is straight" with scenarios {
  expected = """
    Joint   Min  Max  Step  Cells
        1   -90   90    90      2
        2  -150  150    60      5

    Sweeping 10 cells with a threshold of 0.00049.
    Found 2 singular cells in 1 region.

    Region 1: 2 cells within [-90, 90] [-30, 30]
      smallest |determinant| 0.06
      with the joints at (-90, -30)
      and the hand at (-0.15, -0.659808, 0)
        [-90,   0] [ -30,   30]  0.06         changes sign
        [  0,  90] [ -30,   30]  0.06         changes sign

    Joint 2 (up) against joint 1 (across)
     150 +----------------------------------------------------------------+
      90 |................................................................|
      30 |................................................................|
     -30 |1111111111111111111111111111111111111111111111111111111111111111|
     -90 |................................................................|
    -150 |................................................................|
         +----------------------------------------------------------------+
         -90                                                             90
    . clear   1-9 that region   # a later region   * several regions

    """
  with_tool(() => {
    expect run_command("planar.json --step 90,60") == CommandResult { stdout: expected }
  })
}

test "regions are numbered from the largest" with scenarios {
  with_tool(() => {
    report = run_command("elbow.json -s 360,5,10").stdout
    expect report.lines().filter(line => line.starts_with("Region")) == [
      "Region 1: 66 cells within [-160, 160] [-45, 110] [-55, 135]",
      "Region 2: 5 cells within [-160, 160] [-45, -35] [-135, -95]",
    ]
  })
}

// At 30 and 150 degrees, the determinant's magnitude is 0.06.
test "the threshold marks cells in which the sign doesn't change" with scenarios {
  with_tool(() => {
    expect run_command("planar.json -s 90,60 -t 0.059").stdout.contains("Found 2 singular cells")
    expect run_command("planar.json -s 90,60 -t 0.061").stdout.contains("Found 10 singular cells")
  })
}

test "a cell's angles are listed exactly, and --brief leaves the cells out" with scenarios {
  with_tool(() => {
    full = run_command("planar.json -s 180,0.25 -t 1e-9").stdout
    cells = full.lines().filter(line => line.starts_with("    ["))
    expect cells.map(line => line.first_bytes(33))
      == ["    [-90,  90] [  -0.25,    0.00]", "    [-90,  90] [   0.00,    0.25]"]
    expect run_command("planar.json -s 180,0.25 -t 1e-9 --brief").stdout.lines()
      == full.lines().filter(line => not cells.has(line))
  })
}

// This grid has two slices.
test "the report is the same for any number of tasks" with scenarios {
  with_tool(() => {
    alone = run_command("planar.json -s 1.5,2 --tasks 1")
    expect alone.stdout.contains("Sweeping 18,000 cells")
    expect alone.stdout.contains("Found 240 singular cells in 1 region")
    expect run_command("planar.json -s 1.5,2 --tasks 3") == alone
  })
}

test "a grid that's too coarse may find nothing" with scenarios {
  with_tool(() => {
    expect run_on(flat, "-s 360").stdout.contains("Found no singular cells.\n")
  })
}

test "the report warns if the determinant has no sign" with scenarios {
  with_tool(() => {
    expect run_on(flat, "-s 45").stdout.contains("Warning: 3 joints move the hand in 2")
    expect not run_command("elbow.json -s 45").stdout.contains("Warning")
  })
}

test "a description that can't be used is refused" with scenarios {
  with_tool(() => {
    expect run_command("x -s 5") == refused(`"x": no such file or folder`)
    scenarios.write_file("bad.json", `{"joints":[]}`)
    expect run_command("bad.json -s 5") == refused(`bad.json: "joints": must list 2 to 8 joints`)
    expect run_on(point, "-s 5")
      == refused("the arm has no reach to set a threshold by, so give a --threshold")
  })
}

test "a step that can't be used is refused" with scenarios {
  with_tool(() => {
    for step in ["0", "-5", "x", "5,", "0.0000001", "1000001"] {
      expect run_command("planar.json --step={step}")
        == refused("--step takes degrees above 0 and up to 1000000, with at most 6 decimal places")
    }

    for steps in ["5,5", "5,5,5,5"] {
      expect run_command("elbow.json -s {steps}")
        == refused("--step takes one size, or one for each joint")
    }

    expect run_command("elbow.json -s 0.000001")
      == refused("that's too many cells to count, so use a larger --step")
  })
}

test "a list of steps may have spaces" with scenarios {
  with_tool(() => {
    expect run_command(`planar.json -s "90, 60"`) == run_command("planar.json -s 90,60")
  })
}

test "a threshold or a number of tasks that's out of range is refused" with scenarios {
  with_tool(() => {
    for option in ["--threshold=0", "--threshold=-1", "--threshold=nan", "--tasks=0"] {
      result = run_command("planar.json -s 5 {option}")
      expect result.exit_code == 2 and result.stdout == ""
      expect result.stderr.contains(option.cut('=').0)
    }
  })
}

test "the picture is over any two of the arm's joints" with scenarios {
  with_tool(() => {
    expect run_command("elbow.json -s 45").stdout.contains("Joint 3 (up) against joint 2 (across)")
    expect run_command("elbow.json -s 45 --picture 3 1").stdout
      .contains("Joint 1 (up) against joint 3 (across)")
    for joints in ["2 2", "0 1", "1 0", "1 4", "4 1"] {
      expect run_command("elbow.json -s 45 --picture {joints}")
        == refused("--picture takes two different joints of the arm, counted from 1")
    }
  })
}

test "a reader that goes away ends the tool with 141" with scenarios {
  with_tool(() => {
    process = start_command("planar.json -s 30")
    process.close_output()
    expect process.wait_for_exit(1m) == 141
  })
}

// The first two axes are both upright, so the column's height can be either joint's offset.
test "a column under the arm doesn't change which cells are found" with scenarios {
  boom = Description(`
    {"joints": [
      {"length": 0.3, "min": -150, "max": 150},
      {"length": 0.2, "twist": 90, "min": -150, "max": 150},
      {"length": 0.1, "min": -150, "max": 150}
    ]}
    `)
  with_tool(() => {
    for (first, second) in [(0, 0), (1, 0), (0, 1)] {
      raised = boom.with_joint(1, "offset: {first}").with_joint(2, "offset: {second}")
      expect run_on(raised, "-s 360,10,10 --brief").stdout.lines()[5..7] == [
        "Sweeping 900 cells with a threshold of 0.000216.",
        "Found 180 singular cells in 1 region.",
      ]
    }
  })
}

// Joint 2's cells are 50, 50, 50 and 5 degrees wide. In the row from 15 to 65, the singular one
// runs from 55 to 105, which is from 65% to 97% of the way across.
test "a last cell that's cut short doesn't push the others out of place" with scenarios {
  with_tool(() => {
    expect run_command("elbow.json -s 50 --brief").stdout
      .lines()
      .has("  15 |{".".repeat(32)}{"1".repeat(16)}..|")
  })
}

test "with --orientation, every cell that spans a straight wrist is found" with scenarios {
  with_tool(() => {
    report = run_command("ur5.json --step 360,50,50,50,25,360 --orientation").stdout
    expect report.lines()[8..10]
      == ["Sweeping 7,680 cells with a threshold of 0.000776549.", "The hand's orientation counts."]

    expect not report.contains("Warning")
    expect report.count("[  -5,   20] [-180,  180]  ") == 8 * 8 * 8
  })
}

test "with --orientation, the tool changes only the hand's position" with scenarios {
  options = "--step 110,60,70,200,50,200 --orientation"
  with_tool(() => {
    bare = run_on(puma, options).stdout.lines().map(line => Text(line))
    fitted = run_on(puma.with_joint(6, "length: 12.5, offset: -40, twist: 30"), options)
    expect bare.size > 100 and fitted.stdout.lines().size == bare.size
    for at, line in fitted.stdout.lines() {
      expect (line != bare[at]) == line.starts_with("  and the hand at")
    }
  })
}

test "--orientation needs a joint for each direction" with scenarios {
  too_few = refused("--orientation needs an arm with at least 6 joints, or 3 if it's planar")
  with_tool(() => {
    expect run_on(puma.without_joint(2), "--step 30 --orientation") == too_few
    expect run_on(puma.without_joint(6), "--step 30 --orientation") == too_few
    for description in [planar, elbow, point] {
      expect run_on(description, "-s 30 --orientation") == too_few
    }

    expect run_on(flat, "-s 30 --orientation").exit_code == 0
  })
}

test "a held joint's step has to be valid, and changes nothing" with scenarios {
  with_tool(() => {
    report = run_command("elbow.json --step 90,50,90 --hold 2=10")
    expect report.stdout.contains("] [10, 10] [")
    expect run_command("elbow.json --step 90,0.000001,90 --hold 2=10") == report
    expect run_command("elbow.json --step 90,0,90 --hold 2=10")
      == refused("--step takes degrees above 0 and up to 1000000, with at most 6 decimal places")
    expect run_command("elbow.json --step 90,90 --hold 2=10")
      == refused("--step takes one size, or one for each joint")
  })
}

test "holds may come in any order, with spaces, or in several options" with scenarios {
  with_tool(() => {
    report = run_command("ur5.json -s 120 --hold 1=0,5=-45.5")
    expect report.exit_code == 0
    expect run_command(`ur5.json -s 120 --hold "5 = -45.50, 1 = -0"`) == report
    expect run_command("ur5.json -s 120 --hold 5=-45.5 --hold 1=0") == report
  })
}

test "a joint can be held at either limit, and no further" with scenarios {
  bad_angle = "--hold takes degrees within the joint's limits, with at most 6 decimal places"
  with_tool(() => {
    for angle in ["-45", "110", "0.000001"] {
      expect run_command("elbow.json -s 90 --hold 2={angle}").exit_code == 0
    }

    for angle in ["-45.000001", "110.000001", "0.0000001", "1e7", "1e99", "", "x", "nan", "1=2"] {
      expect run_command("elbow.json -s 90 --hold 2={angle}") == refused(bad_angle)
    }

    expect run_on(puma, "--step 30 --orientation --hold 1=0,5=100.5") == refused(bad_angle)
  })
}

test "a hold that can't be used is refused" with scenarios {
  with_tool(() => {
    for holds in ["", "1", "1=0,", "1:0"] {
      expect run_command("ur5.json -s 90 --hold={holds}")
        == refused("--hold takes JOINT=DEGREES, with commas between, as in 1=0,5=-45.5")
    }

    for joint in ["0", "7", "-1", "-9223372036854775808", "1.5", "x", ""] {
      expect run_command("ur5.json -s 90 --hold={joint}=0")
        == refused("--hold takes joints of the arm, counted from 1")
    }

    for holds in ["1=0,1=0", "1=0,2=0,01=5", "1=0 --hold 1=5"] {
      expect run_command("ur5.json -s 90 --hold {holds}") == refused("--hold names a joint twice")
    }

    for (name, holds) in [("planar", "1=0"), ("elbow", "1=0,3=0"), ("elbow", "1=0,2=0,3=0")] {
      expect run_command("{name}.json -s 90 --hold {holds}")
        == refused("--hold has to leave at least two joints to sweep")
    }
  })
}

test "the picture is over joints that are swept" with scenarios {
  defaults = [
    ("1=0", 2, 3),
    ("2=0", 3, 4),
    ("3=0,1=0", 2, 4),
    ("2=0,3=0,5=0", 4, 6),
    ("2=0,3=0,4=0,6=0", 1, 5),
    ("1=0,2=0,3=0,4=0", 5, 6),
  ]
  with_tool(() => {
    for (holds, across, up) in defaults {
      expect run_command("ur5.json -s 360 --hold {holds}").stdout
        .contains("Joint {up} (up) against joint {across} (across)")
    }

    for joints in ["2 3", "3 2"] {
      expect run_command("elbow.json -s 90 --hold 2=0 --picture {joints}")
        == refused("--picture takes joints that are swept, and --hold names one of them")
    }
  })
}

test "a PUMA's shoulder and elbow are mapped with its wrist held" with scenarios {
  options = "--step 20 --orientation --hold 1=0,4=0,5=45,6=0 --brief"
  expected = """
    Joint   Min  Max  Step  Cells
        1     0    0  held      1
        2  -110  110    20     11
        3  -135  135    20     14
        4     0    0  held      1
        5    45   45  held      1
        6     0    0  held      1

    Sweeping 154 cells with a threshold of 0.000748985.
    The hand's orientation counts.
    Found 44 singular cells in 1 region.

    Region 1: 44 cells within [0, 0] [-110, 110] [-135, 135] [0, 0] [45, 45] [0, 0]
      smallest |determinant| 0.000118113
      with the joints at (0, 10, 85, 0, 45, 0)
      and the hand at (-0.042682, -0.15005, 0.686472)

    Joint 3 (up) against joint 2 (across)
     135 +-------------------------------------------------------+
     125 |....................11111..............................|
     105 |....................111111111111111....................|
      85 |...............111111111111111111111111111111..........|
      65 |...............111111111111111111111111111111..........|
      45 |..............................11111....................|
      25 |..............................1111111111...............|
       5 |...................................11111...............|
     -15 |...................................1111111111..........|
     -35 |........................................11111..........|
     -55 |11111...................................1111111111.....|
     -75 |11111........................................11111.....|
     -95 |1111111111111111111111111111111111111111111111111111111|
    -115 |.....11111........................................11111|
    -135 |.....1111111111...................................11111|
         +-------------------------------------------------------+
         -110                                                  110
    . clear   1-9 that region   # a later region   * several regions

    """
  with_tool(() => {
    expect run_on(puma, options) == CommandResult { stdout: expected }
  })
}

test "a UR5's straight wrist is found, whatever its tool" with scenarios {
  description = ur5.with_joint(3, "min: 40, max: 100").with_joint(5, "min: -50, max: 40")
  options = "--step 22.5 --orientation --hold 6=0,1=0,2=-60,4=-90.25"
  expected = """
    Joint     Min     Max  Step  Cells
        1       0       0  held      1
        2     -60     -60  held      1
        3      40     100  22.5      3
        4  -90.25  -90.25  held      1
        5     -50      40  22.5      4
        6       0       0  held      1

    Sweeping 12 cells with a threshold of 0.000776549.
    The hand's orientation counts.
    Found 3 singular cells in 1 region.

    Region 1: 3 cells within [0, 0] [-60, -60] [40, 100] [-90.25, -90.25] [-5, 17.5] [0, 0]
      smallest |determinant| 0.00625636
      with the joints at (0, -60, 40, -90.25, -5, 0)
      and the hand at (-0.672377, -0.191137, 0.617408)
        [0, 0] [-60, -60] [ 40.0,  62.5] [-90.25, -90.25] [ -5.0,  17.5] [0, 0]  0.00625636   changes sign
        [0, 0] [-60, -60] [ 62.5,  85.0] [-90.25, -90.25] [ -5.0,  17.5] [0, 0]  0.00900793   changes sign
        [0, 0] [-60, -60] [ 85.0, 100.0] [-90.25, -90.25] [ -5.0,  17.5] [0, 0]  0.00838133   changes sign

    Joint 5 (up) against joint 3 (across)
       40 +--------------------------------------------------------+
     17.5 |........................................................|
       -5 |11111111111111111111111111111111111111111111111111111111|
    -27.5 |........................................................|
      -50 |........................................................|
          +--------------------------------------------------------+
          40                                                     100
    . clear   1-9 that region   # a later region   * several regions

    """
  with_tool(() => {
    expect run_on(description, options) == CommandResult { stdout: expected }

    moved = expected.replace("-0.672377, -0.191137, 0.617408", "-0.724845, -0.546979, 0.475187")
    expect run_on(description.with_joint(6, "length: 0.12, offset: 0.45, twist: 30"), options)
      == CommandResult { stdout: moved }
  })
}

test "a seven-axis arm's held joints still count in the warning" with scenarios {
  description = Description(`
    {"joints": [
      {"length": 0, "offset": 0.34, "twist": -90, "min": -170, "max": 170},
      {"length": 0, "offset": 0, "twist": 90, "min": 10, "max": 90},
      {"length": 0, "offset": 0.4, "twist": 90, "min": -170, "max": 170},
      {"length": 0, "offset": 0, "twist": -90, "min": -39, "max": 41},
      {"length": 0, "offset": 0.4, "twist": -90, "min": -170, "max": 170},
      {"length": 0, "offset": 0, "twist": 90, "min": -120, "max": 120},
      {"length": 0, "offset": 0.126, "twist": 0, "min": -175, "max": 175}
    ]}
    `)
  options = "--step 1,40,1,20,1,1,1 --orientation --hold 1=0,3=30,5=20,6=60,7=0 --threshold 0.005 --picture 4 2"
  expected = """
    Joint  Min  Max  Step  Cells
        1    0    0  held      1
        2   10   90    40      2
        3   30   30  held      1
        4  -39   41    20      4
        5   20   20  held      1
        6   60   60  held      1
        7    0    0  held      1

    Sweeping 8 cells with a threshold of 0.005.
    The hand's orientation counts.
    Warning: 7 joints move the hand in 6 directions, so the determinant has no sign.
    A singular pose is found only if a corner near it is below the threshold.
    Found 4 singular cells in 1 region.

    Region 1: 4 cells within [0, 0] [10, 90] [30, 30] [-19, 21] [20, 20] [60, 60] [0, 0]
      smallest |determinant| 0.000464087
      with the joints at (0, 10, 30, 1, 20, 60, 0)
      and the hand at (0.212327, 0.079542, 1.18062)
        [0, 0] [10, 50] [30, 30] [-19,   1] [20, 20] [60, 60] [0, 0]  0.000464087  below threshold
        [0, 0] [50, 90] [30, 30] [-19,   1] [20, 20] [60, 60] [0, 0]  0.00208422   below threshold
        [0, 0] [10, 50] [30, 30] [  1,  21] [20, 20] [60, 60] [0, 0]  0.000464087  below threshold
        [0, 0] [50, 90] [30, 30] [  1,  21] [20, 20] [60, 60] [0, 0]  0.00208422   below threshold

    Joint 2 (up) against joint 4 (across)
    90 +----------------------------------------------------------------+
    50 |................11111111111111111111111111111111................|
    10 |................11111111111111111111111111111111................|
       +----------------------------------------------------------------+
       -39                                                             41
    . clear   1-9 that region   # a later region   * several regions

    """
  with_tool(() => {
    expect run_on(description, options) == CommandResult { stdout: expected }
  })
}

test "a planar arm with its elbow held is drawn over the other two joints" with scenarios {
  description = Description(`
    {"joints": [
      {"length": 0.4, "min": -90, "max": 90},
      {"length": 0.3, "min": -90, "max": 90},
      {"length": 0.1, "min": -90, "max": 90}
    ]}
    `)
  options = "--step 60 --orientation --hold 2=90"
  expected = """
    Joint  Min  Max  Step  Cells
        1  -90   90    60      3
        2   90   90  held      1
        3  -90   90    60      3

    Sweeping 9 cells with a threshold of 0.00049.
    The hand's orientation counts.
    Found no singular cells.

    Joint 3 (up) against joint 1 (across)
     90 +---------------------------------------------------------------+
     30 |...............................................................|
    -30 |...............................................................|
    -90 |...............................................................|
        +---------------------------------------------------------------+
        -90                                                            90
    . clear   1-9 that region   # a later region   * several regions

    """
  with_tool(() => {
    expect run_on(description, options) == CommandResult { stdout: expected }
  })
}

test "a joint can be held without --orientation" with scenarios {
  options = "--step 50 --hold 1=160 --brief"
  expected = """
    Joint   Min  Max  Step  Cells
        1   160  160  held      1
        2   -45  110    50      4
        3  -135  135    50      6

    Sweeping 24 cells with a threshold of 0.000474552.
    Found 10 singular cells in 2 regions.

    Region 1: 9 cells within [160, 160] [-45, 110] [-85, 135]
      smallest |determinant| 0.000726398
      with the joints at (160, 105, -35)
      and the hand at (-0.007907, 0.002878, 1.414241)

    Region 2: 1 cell within [160, 160] [-45, 5] [-135, -85]
      smallest |determinant| 0.00488935
      with the joints at (160, -45, -135)
      and the hand at (0.043173, -0.015714, 0.365944)

    Joint 3 (up) against joint 2 (across)
     135 +--------------------------------------------------+
     115 |................1111111111111111..................|
      65 |................11111111111111111111111111111111..|
      15 |................................1111111111111111..|
     -35 |11111111111111111111111111111111111111111111111111|
     -85 |................................................11|
    -135 |2222222222222222..................................|
         +--------------------------------------------------+
         -45                                              110
    . clear   1-9 that region   # a later region   * several regions

    """
  with_tool(() => {
    expect run_command("elbow.json {options}") == CommandResult { stdout: expected }
  })
}

// The report from its Found line up to the picture.
fn findings(options: Str) -> Text {
  result = run_command(options)
  expect result.exit_code == 0 and result.stderr == ""
  rest = result.stdout.cut_text("\nFound").1 else panic("every report has that line")
  "Found" + rest.cut_text("\nJoint").0
}

// The two regions have 66 cells and 5.
test "--min-cells leaves out the smaller regions, and the rest read as before" with scenarios {
  found = "Found 71 singular cells in 2 regions.\n"
  with_tool(() => {
    for options in ["elbow.json -s 360,5,10", "elbow.json -s 360,5,10 --brief"] {
      first_region = findings(options).trim_prefix(found).cut_text("\nRegion 2").0
      expect first_region.starts_with("\nRegion 1: 66 cells")
      for count in [6, 66] {
        expect findings("{options} --min-cells {count}")
          == "{found}Left out 1 region with fewer than {count} cells.\n{first_region}"
      }

      for (count, written) in [(67, "67"), (Int.max_value(), "9,223,372,036,854,775,807")] {
        expect findings("{options} --min-cells {count}")
          == "{found}Left out 2 regions with fewer than {written} cells.\n"
      }
    }
  })
}

test "if --min-cells leaves nothing out, the report is as before" with scenarios {
  with_tool(() => {
    report = run_command("elbow.json -s 360,5,10")
    expect run_command("elbow.json -s 360,5,10 --min-cells 1") == report
    expect run_command("elbow.json -s 360,5,10 --min-cells 5") == report
    expect run_on(flat, "-s 360 --min-cells 1000") == run_on(flat, "-s 360")
  })
}

test "a region that's left out is drawn, but without its number" with scenarios {
  with_tool(() => {
    lines = run_command("elbow.json -s 50 --hold 1=0 --min-cells 2").stdout
      .lines()
      .map(line => Text(line))
    expect lines.filter(line => line.ends_with("|")) == [
      " 115 |................1111111111111111..................|",
      "  65 |................11111111111111111111111111111111..|",
      "  15 |................................1111111111111111..|",
      " -35 |11111111111111111111111111111111111111111111111111|",
      " -85 |................................................11|",
      "-135 |################..................................|",
    ]
  })
}

test "--min-cells has to be a whole number, and at least 1" with scenarios {
  with_tool(() => {
    for count in ["0", "-1"] {
      expect run_on(puma, "--step 90 --min-cells {count}")
        == refused("--min-cells must be at least 1 (see --help)")
    }

    for count in ["2.5", "x", "1,000", `""`] {
      expect run_on(puma, "--step 90 --min-cells {count}")
        == refused("--min-cells has to be an integer (see --help)")
    }

    expect run_on(puma, "--step 90 --min-cells 9223372036854775808")
      == refused("--min-cells is out of range (see --help)")
  })
}

test "a PUMA's regions of exactly --min-cells cells are listed" with scenarios {
  description = puma
    .with_joint(2, "min: -90, max: -70")
    .with_joint(3, "min: -85, max: -40")
    .with_joint(4, "min: -261, max: 256")
  options = "--step 30,10,15,15,30,30 --hold 1=0,5=60,6=0 --min-cells 3"
  expected = """
    Joint   Min  Max  Step  Cells
        1     0    0  held      1
        2   -90  -70    10      2
        3   -85  -40    15      3
        4  -261  256    15     35
        5    60   60  held      1
        6     0    0  held      1

    Sweeping 210 cells with a threshold of 0.00089626.
    Warning: 6 joints move the hand in 3 directions, so the determinant has no sign.
    A singular pose is found only if a corner near it is below the threshold.
    Found 10 singular cells in 4 regions.
    Left out 2 regions with fewer than 3 cells.

    Region 1: 3 cells within [0, 0] [-90, -80] [-85, -70] [-126, -81] [60, 60] [0, 0]
      smallest |determinant| 0.000745832
      with the joints at (0, -90, -85, -111, 60, 0)
      and the hand at (0.002538, -0.104774, -0.221334)
        [0, 0] [-90, -80] [-85, -70] [-126, -111] [60, 60] [0, 0]  0.000745832  below threshold
        [0, 0] [-90, -80] [-85, -70] [-111,  -96] [60, 60] [0, 0]  0.000745832  below threshold
        [0, 0] [-90, -80] [-85, -70] [ -96,  -81] [60, 60] [0, 0]  0.000816626  below threshold

    Region 2: 3 cells within [0, 0] [-90, -80] [-85, -70] [84, 129] [60, 60] [0, 0]
      smallest |determinant| 0.000601284
      with the joints at (0, -90, -85, 99, 60, 0)
      and the hand at (0.012294, -0.19795, -0.220481)
        [0, 0] [-90, -80] [-85, -70] [  84,   99] [60, 60] [0, 0]  0.000601284  below threshold
        [0, 0] [-90, -80] [-85, -70] [  99,  114] [60, 60] [0, 0]  0.000601284  below threshold
        [0, 0] [-90, -80] [-85, -70] [ 114,  129] [60, 60] [0, 0]  0.000855303  below threshold

    Joint 3 (up) against joint 2 (across)
    -40 +----------------------------------------------------------------+
    -55 |................................................................|
    -70 |................................................................|
    -85 |********************************................................|
        +----------------------------------------------------------------+
        -90                                                            -70
    . clear   1-9 that region   # a later region   * several regions

    """
  with_tool(() => {
    expect run_on(description, options) == CommandResult { stdout: expected }
  })
}

test "a UR5's region of 2 cells is left out at 3, and listed at 2" with scenarios {
  description = ur5
    .with_joint(3, "min: 160, max: 180")
    .with_joint(4, "min: -90, max: -60")
    .with_joint(5, "min: -170, max: 170")
  options = "--step 30,30,5,15,20,30 --hold 1=0,2=45,6=0 --brief"
  expected = """
    Joint   Min  Max  Step  Cells
        1     0    0  held      1
        2    45   45  held      1
        3   160  180     5      4
        4   -90  -60    15      2
        5  -170  170    20     17
        6     0    0  held      1

    Sweeping 136 cells with a threshold of 0.00100438.
    Warning: 6 joints move the hand in 3 directions, so the determinant has no sign.
    A singular pose is found only if a corner near it is below the threshold.
    Found 14 singular cells in 3 regions.
    Left out 1 region with fewer than 3 cells.

    Region 1: 8 cells within [0, 0] [45, 45] [170, 180] [-90, -60] [-30, 30] [0, 0]
      smallest |determinant| 0.000639329
      with the joints at (0, 45, 180, -75, 10, 0)
      and the hand at (0.036544, -0.1902, 0.140825)

    Region 2: 4 cells within [0, 0] [45, 45] [170, 180] [-90, -60] [-170, -150] [0, 0]
      smallest |determinant| 0.00035811
      with the joints at (0, 45, 180, -90, -170, 0)
      and the hand at (0.033664, -0.0281, 0.143034)

    Joint 4 (up) against joint 3 (across)
    -60 +----------------------------------------------------------------+
    -75 |................................********************************|
    -90 |................................2222222222222222****************|
        +----------------------------------------------------------------+
        160                                                            180
    . clear   1-9 that region   # a later region   * several regions

    """
  third = """
    Region 3: 2 cells within [0, 0] [45, 45] [175, 180] [-90, -60] [150, 170] [0, 0]
      smallest |determinant| 0.000520201
      with the joints at (0, 45, 180, -90, 170, 0)
      and the hand at (0.053875, -0.0281, 0.122823)


    """
  whole = expected
    .replace("Left out 1 region with fewer than 3 cells.\n", "")
    .replace("Joint 4 (up)", "{third}Joint 4 (up)")
  with_tool(() => {
    expect run_on(description, "{options} --min-cells 3") == CommandResult { stdout: expected }
    expect run_on(description, "{options} --min-cells 2") == CommandResult { stdout: whole }
  })
}

test "--min-cells works with --orientation and --picture" with scenarios {
  description = ur5
    .with_joint(2, "min: -125, max: -80")
    .with_joint(3, "min: -170, max: 170")
    .with_joint(4, "min: 130, max: 160")
  options = "--step 30,15,15,10,30,30 --orientation --hold 1=0,5=-30,6=0 --picture 4 2 --brief --min-cells 5"
  expected = """
    Joint   Min  Max  Step  Cells
        1     0    0  held      1
        2  -125  -80    15      3
        3  -170  170    15     23
        4   130  160    10      3
        5   -30  -30  held      1
        6     0    0  held      1

    Sweeping 207 cells with a threshold of 0.000776549.
    The hand's orientation counts.
    Found 50 singular cells in 3 regions.
    Left out 1 region with fewer than 5 cells.

    Region 1: 39 cells within [0, 0] [-125, -80] [-20, 100] [130, 160] [-30, -30] [0, 0]
      smallest |determinant| 8.68761e-05
      with the joints at (0, -95, 25, 160, -30, 0)
      and the hand at (-0.002466, -0.180424, 0.922286)

    Region 2: 9 cells within [0, 0] [-125, -80] [-170, -155] [130, 160] [-30, -30] [0, 0]
      smallest |determinant| 6.22441e-05
      with the joints at (0, -95, -170, 130, -30, 0)
      and the hand at (-0.024797, -0.180424, 0.159615)

    Joint 2 (up) against joint 4 (across)
     -80 +---------------------------------------------------------------+
     -95 |***************************************************************|
    -110 |***************************************************************|
    -125 |***************************************************************|
         +---------------------------------------------------------------+
         130                                                           160
    . clear   1-9 that region   # a later region   * several regions

    """
  with_tool(() => {
    expect run_on(description, options) == CommandResult { stdout: expected }
  })
}

test "with no singular cells, nothing is said to be left out" with scenarios {
  description = puma.with_joint(2, "min: -40, max: 0").with_joint(3, "min: -30, max: 10")
  options = "--step 20 --orientation --hold 1=0,4=0,5=45,6=0 --min-cells 1000"
  expected = """
    Joint  Min  Max  Step  Cells
        1    0    0  held      1
        2  -40    0    20      2
        3  -30   10    20      2
        4    0    0  held      1
        5   45   45  held      1
        6    0    0  held      1

    Sweeping 4 cells with a threshold of 0.000748985.
    The hand's orientation counts.
    Found no singular cells.

    Joint 3 (up) against joint 2 (across)
     10 +----------------------------------------------------------------+
    -10 |................................................................|
    -30 |................................................................|
        +----------------------------------------------------------------+
        -40                                                              0
    . clear   1-9 that region   # a later region   * several regions

    """
  with_tool(() => {
    expect run_on(description, options) == CommandResult { stdout: expected }
  })
}

const ur5_slice = "--step 22.5 --orientation --hold 1=0,2=-60,4=-90,6=0"

// Joint 3's axis is tilted by 0.1 degrees, which moves the hand by under a millimeter.
test "a calibrated UR5 has the UR5's singular cells" with scenarios {
  calibrated = ur5
    .with_joint(2, "length: 0, offset: 243.506816, twist: 0.1, angle_offset: 90")
    .with_joint(3, "offset: -243.507187, angle_offset: -90")
  with_tool(() => {
    expect run_on(calibrated, "{ur5_slice} --brief").stdout
      .contains("Found 124 singular cells in 1 region.")
  })
}

test "a UR5 with the least tilt that can be written has the UR5's threshold" with scenarios {
  description = ur5
    .with_joint(2, "length: 0, offset: 24350706.29306, twist: 1e-06, angle_offset: 90")
    .with_joint(3, "offset: -24350706.29306, angle_offset: -90, min: 45, max: 135")
    .with_joint(5, "min: 45, max: 135")
  expected = """
    Joint  Min  Max  Step  Cells
        1    0    0  held      1
        2  -60  -60  held      1
        3   45  135  22.5      4
        4  -90  -90  held      1
        5   45  135  22.5      4
        6    0    0  held      1

    Sweeping 16 cells with a threshold of 0.000776549.
    The hand's orientation counts.
    Found no singular cells.

    Joint 5 (up) against joint 3 (across)
      135 +----------------------------------------------------------------+
    112.5 |................................................................|
       90 |................................................................|
     67.5 |................................................................|
       45 |................................................................|
          +----------------------------------------------------------------+
          45                                                             135
    . clear   1-9 that region   # a later region   * several regions

    """
  with_tool(() => {
    expect run_on(description, ur5_slice) == CommandResult { stdout: expected }
  })
}

test "a tiny threshold finds all of a straight wrist, in millimeters" with scenarios {
  description = ur5.in_millimeters()
  expected = """
    Joint   Min  Max  Step  Cells
        1     0    0  held      1
        2   -60  -60  held      1
        3  -180  180  22.5     16
        4   -90  -90  held      1
        5  -180  180  22.5     16
        6     0    0  held      1

    Sweeping 256 cells with a threshold of 1e-09.
    The hand's orientation counts.
    Found 124 singular cells in 1 region.

    Region 1: 124 cells within [0, 0] [-60, -60] [-180, 180] [-90, -90] [-180, 180] [0, 0]
      smallest |determinant| 0
      with the joints at (0, -60, -180, -90, -180, 0)
      and the hand at (30.95, -26.85, 35.552028)

    Joint 5 (up) against joint 3 (across)
       180 +----------------------------------------------------------------+
     157.5 |1111111111111111111111111111111111111111111111111111111111111111|
       135 |1111................1111....11111111........................1111|
     112.5 |1111................1111....11111111........................1111|
        90 |1111................1111....11111111........................1111|
      67.5 |1111................1111....11111111........................1111|
        45 |1111................1111....11111111........................1111|
      22.5 |1111................1111....11111111........................1111|
         0 |1111111111111111111111111111111111111111111111111111111111111111|
     -22.5 |1111111111111111111111111111111111111111111111111111111111111111|
       -45 |1111................1111....11111111........................1111|
     -67.5 |1111................1111....11111111........................1111|
       -90 |1111................1111....11111111........................1111|
    -112.5 |1111................1111....11111111........................1111|
      -135 |1111................1111....11111111........................1111|
    -157.5 |1111................1111....11111111........................1111|
      -180 |1111111111111111111111111111111111111111111111111111111111111111|
           +----------------------------------------------------------------+
           -180                                                           180
    . clear   1-9 that region   # a later region   * several regions

    """
  with_tool(() => {
    expect run_on(description, "{ur5_slice} --threshold 1e-9 --brief")
      == CommandResult { stdout: expected }
  })
}

test "a straight elbow's determinant reads 0, and is below any threshold" with scenarios {
  expected = """
    Joint   Min  Max  Step  Cells
        1   -90   90    30      6
        2  -150  150    30     10

    Sweeping 60 cells with a threshold of 1e-20.
    Found 12 singular cells in 1 region.

    Region 1: 12 cells within [-90, 90] [-30, 30]
      smallest |determinant| 0
      with the joints at (-90, 0)
      and the hand at (0, -0.7, 0)
        [-90, -60] [ -30,    0]  0            below threshold
        [-60, -30] [ -30,    0]  0            below threshold
        [-30,   0] [ -30,    0]  0            below threshold
        [  0,  30] [ -30,    0]  0            below threshold
        [ 30,  60] [ -30,    0]  0            below threshold
        [ 60,  90] [ -30,    0]  0            below threshold
        [-90, -60] [   0,   30]  0            below threshold
        [-60, -30] [   0,   30]  0            below threshold
        [-30,   0] [   0,   30]  0            below threshold
        [  0,  30] [   0,   30]  0            below threshold
        [ 30,  60] [   0,   30]  0            below threshold
        [ 60,  90] [   0,   30]  0            below threshold

    Joint 2 (up) against joint 1 (across)
     150 +------------------------------------------------------------+
     120 |............................................................|
      90 |............................................................|
      60 |............................................................|
      30 |............................................................|
       0 |111111111111111111111111111111111111111111111111111111111111|
     -30 |111111111111111111111111111111111111111111111111111111111111|
     -60 |............................................................|
     -90 |............................................................|
    -120 |............................................................|
    -150 |............................................................|
         +------------------------------------------------------------+
         -90                                                         90
    . clear   1-9 that region   # a later region   * several regions

    """
  with_tool(() => {
    expect run_command("planar.json --step 30 --threshold 1e-20")
      == CommandResult { stdout: expected }
  })
}

test "a folded elbow's determinant reads 0, and is below any threshold" with scenarios {
  description = Description(`
    {"joints": [{"length": 1, "min": -90, "max": 90}, {"length": 1, "min": -180, "max": 180}]}
    `)
  expected = """
    Joint   Min  Max  Step  Cells
        1   -90   90    90      2
        2  -180  180    90      4

    Sweeping 8 cells with a threshold of 1e-20.
    Found 8 singular cells in 1 region.

    Region 1: 8 cells within [-90, 90] [-180, 180]
      smallest |determinant| 0
      with the joints at (-90, -180)
      and the hand at (0, 0, 0)

    Joint 2 (up) against joint 1 (across)
     180 +----------------------------------------------------------------+
      90 |1111111111111111111111111111111111111111111111111111111111111111|
       0 |1111111111111111111111111111111111111111111111111111111111111111|
     -90 |1111111111111111111111111111111111111111111111111111111111111111|
    -180 |1111111111111111111111111111111111111111111111111111111111111111|
         +----------------------------------------------------------------+
         -90                                                             90
    . clear   1-9 that region   # a later region   * several regions

    """
  with_tool(() => {
    expect run_on(description, "--step 90 --threshold 1e-20 --brief")
      == CommandResult { stdout: expected }
  })
}

// At the lower limit, the determinant is 0.12 sin(0.00001 degrees), or 2.0944e-8.
test "a determinant that's small, but not 0, still counts" with scenarios {
  description = planar.with_joint(2, "min: 1e-05, max: 90")
  expected = """
    Joint      Min  Max  Step  Cells
        1      -90   90    45      4
        2  0.00001   90    45      2

    Sweeping 8 cells with a threshold of 1e-08.
    Found no singular cells.

    Joint 2 (up) against joint 1 (across)
          90 +----------------------------------------------------------------+
    45.00001 |................................................................|
     0.00001 |................................................................|
             +----------------------------------------------------------------+
             -90                                                             90
    . clear   1-9 that region   # a later region   * several regions

    """
  with_tool(() => {
    expect run_on(description, "--step 45 --threshold 1e-8") == CommandResult { stdout: expected }
    expect run_on(description, "--step 45 --threshold 2.1e-8").stdout
      .contains("smallest |determinant| 2.0944e-08\n")
  })
}

// Its magnitude is exactly 0.06 where joint 2 is at 30 or 150 degrees, on either side of 0.
test "a determinant that equals the threshold isn't below it" with scenarios {
  expected = """
    Joint   Min  Max  Step  Cells
        1   -90   90    10     18
        2  -150  150    10     30

    Sweeping 540 cells with a threshold of 0.06.
    Found 108 singular cells in 1 region.

    Region 1: 108 cells within [-90, 90] [-30, 30]
      smallest |determinant| 0
      with the joints at (-90, 0)
      and the hand at (0, -0.7, 0)

    Joint 2 (up) against joint 1 (across)
     150 +------------------------------------------------------+
     130 |......................................................|
     110 |......................................................|
      90 |......................................................|
      70 |......................................................|
      50 |......................................................|
      30 |......................................................|
      10 |111111111111111111111111111111111111111111111111111111|
     -10 |111111111111111111111111111111111111111111111111111111|
     -30 |111111111111111111111111111111111111111111111111111111|
     -50 |......................................................|
     -70 |......................................................|
     -90 |......................................................|
    -110 |......................................................|
    -130 |......................................................|
    -150 |......................................................|
         +------------------------------------------------------+
         -90                                                   90
    . clear   1-9 that region   # a later region   * several regions

    """
  with_tool(() => {
    expect run_command("planar.json --step 10 --threshold 0.06 --brief")
      == CommandResult { stdout: expected }
  })
}

test "of corners that tie, the first is named" with scenarios {
  expected = """
    Joint   Min  Max  Step  Cells
        1  -160  160    50      7
        2   -45  110    50      4
        3  -135  135    50      6

    Sweeping 168 cells with a threshold of 0.000474552.
    Found 70 singular cells in 2 regions.

    Region 1: 63 cells within [-160, 160] [-45, 110] [-85, 135]
      smallest |determinant| 0.000726398
      with the joints at (-160, 105, -35)
      and the hand at (-0.007907, -0.002878, 1.414241)

    Region 2: 7 cells within [-160, 160] [-45, 5] [-135, -85]
      smallest |determinant| 0.00488935
      with the joints at (-160, -45, -135)
      and the hand at (0.043173, 0.015714, 0.365944)

    Joint 3 (up) against joint 2 (across)
     135 +--------------------------------------------------+
     115 |................1111111111111111..................|
      65 |................11111111111111111111111111111111..|
      15 |................................1111111111111111..|
     -35 |11111111111111111111111111111111111111111111111111|
     -85 |................................................11|
    -135 |2222222222222222..................................|
         +--------------------------------------------------+
         -45                                              110
    . clear   1-9 that region   # a later region   * several regions

    """
  with_tool(() => {
    expect run_command("elbow.json --step 50 --brief") == CommandResult { stdout: expected }
  })
}

test "of corners that are exactly singular, the first is named" with scenarios {
  expected = """
    Joint   Min  Max  Step  Cells
        1     0    0  held      1
        2  -180  180    20     18
        3  -180  180    20     18
        4   -90  -90  held      1
        5    90   90  held      1
        6     0    0  held      1

    Sweeping 324 cells with a threshold of 0.000776549.
    The hand's orientation counts.
    Found 120 singular cells in 1 region.

    Region 1: 120 cells within [0, 0] [-180, 180] [-180, 180] [-90, -90] [90, 90] [0, 0]
      smallest |determinant| 0
      with the joints at (0, -180, -180, -90, 90, 0)
      and the hand at (-0.0619, -0.10915, 0.171459)

    Joint 3 (up) against joint 2 (across)
     180 +------------------------------------------------------+
     160 |111111111111111111111111111111111111111111111111111111|
     140 |111.....................111111.....................111|
     120 |111111.....................111111.....................|
     100 |...111........................111.....................|
      80 |...111111.....................111111..................|
      60 |......111........................111..................|
      40 |......111111.....................111111...............|
      20 |.........111111.....................111111............|
       0 |111111111111111111111111111111111111111111111111111111|
     -20 |111111111111111111111111111111111111111111111111111111|
     -40 |............111111.....................111111.........|
     -60 |...............111111.....................111111......|
     -80 |..................111........................111......|
    -100 |..................111111.....................111111...|
    -120 |.....................111........................111...|
    -140 |.....................111111.....................111111|
    -160 |111.....................111111.....................111|
    -180 |111111111111111111111111111111111111111111111111111111|
         +------------------------------------------------------+
         -180                                                 180
    . clear   1-9 that region   # a later region   * several regions

    """
  with_tool(() => {
    expect run_command("ur5.json --step 20 --orientation --hold 1=0,4=-90,5=90,6=0 --brief")
      == CommandResult { stdout: expected }
  })
}

// The magnitude is the same at both of joint 2's limits, and larger between them.
test "a tie that doesn't come from the first joint goes to the first corner too" with scenarios {
  with_tool(() => {
    for low in 1..90 {
      description = planar.with_joint(2, "min: {low}, max: {180 - low}")
      for step in [90, 180] {
        expect run_on(description, "--step {step} --threshold 1").stdout
          .contains("with the joints at (-90, {low})")
      }
    }
  })
}
