// Counting the hand's turning, with --orientation.
import server/scenarios { CommandResult, run_command }
import ../descriptions { elbow, flat, planar, point, puma, ur5 }
import ../main { refused, run_on, with_tool }

test "with --orientation, every cell that spans a straight wrist is found" with scenarios {
  with_tool(() => {
    report = run_command("ur5.json --step 360,50,50,50,25,360 --orientation").stdout
    expect report.lines()[8..10]
      == ["Sweeping 7,680 cells with a threshold of 0.000776549.", "The hand's orientation counts."]

    expect not report.contains("Warning")
    expect report.count("[  -5,   20] [-180,  180]  ") == 8 * 8 * 8
  })
}

test "with --orientation, the tool changes only the hand's position" with scenarios {
  options = "--step 110,60,70,200,50,200 --orientation"
  with_tool(() => {
    bare = run_on(puma, options).stdout.lines().map(line => Text(line))
    fitted = run_on(puma.with_joint(6, "length: 12.5, offset: -40, twist: 30"), options)
    expect bare.size > 100 and fitted.stdout.lines().size == bare.size
    for at, line in fitted.stdout.lines() {
      expect (line != bare[at]) == line.starts_with("  and the hand at")
    }
  })
}

test "a UR5's straight wrist is found, whatever its tool" with scenarios {
  description = ur5.with_joint(3, "min: 40, max: 100").with_joint(5, "min: -50, max: 40")
  options = "--step 22.5 --orientation --hold 6=0,1=0,2=-60,4=-90.25"
  expected = """
    Joint     Min     Max  Step  Cells
        1       0       0  held      1
        2     -60     -60  held      1
        3      40     100  22.5      3
        4  -90.25  -90.25  held      1
        5     -50      40  22.5      4
        6       0       0  held      1

    Sweeping 12 cells with a threshold of 0.000776549.
    The hand's orientation counts.
    Found 3 singular cells in 1 region.

    Region 1: 3 cells within [0, 0] [-60, -60] [40, 100] [-90.25, -90.25] [-5, 17.5] [0, 0]
      smallest |determinant| 0.00625636
      with the joints at (0, -60, 40, -90.25, -5, 0)
      and the hand at (-0.672377, -0.191137, 0.617408)
        [0, 0] [-60, -60] [ 40.0,  62.5] [-90.25, -90.25] [ -5.0,  17.5] [0, 0]  0.00625636   changes sign
        [0, 0] [-60, -60] [ 62.5,  85.0] [-90.25, -90.25] [ -5.0,  17.5] [0, 0]  0.00900793   changes sign
        [0, 0] [-60, -60] [ 85.0, 100.0] [-90.25, -90.25] [ -5.0,  17.5] [0, 0]  0.00838133   changes sign

    Joint 5 (up) against joint 3 (across)
       40 +--------------------------------------------------------+
     17.5 |........................................................|
       -5 |11111111111111111111111111111111111111111111111111111111|
    -27.5 |........................................................|
      -50 |........................................................|
          +--------------------------------------------------------+
          40                                                     100
    . clear   1-9 that region   # a later region   * several regions

    """
  with_tool(() => {
    expect run_on(description, options) == CommandResult { stdout: expected }

    moved = expected.replace("-0.672377, -0.191137, 0.617408", "-0.724845, -0.546979, 0.475187")
    expect run_on(description.with_joint(6, "length: 0.12, offset: 0.45, twist: 30"), options)
      == CommandResult { stdout: moved }
  })
}

test "--orientation needs a joint for each direction" with scenarios {
  too_few = refused("--orientation needs an arm with at least 6 joints, or 3 if it's planar")
  with_tool(() => {
    expect run_on(puma.without_joint(2), "--step 30 --orientation") == too_few
    expect run_on(puma.without_joint(6), "--step 30 --orientation") == too_few
    for description in [planar, elbow, point] {
      expect run_on(description, "-s 30 --orientation") == too_few
    }

    expect run_on(flat, "-s 30 --orientation").exit_code == 0
  })
}
