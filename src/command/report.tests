// The report's text, with and without --brief.
import server/scenarios { CommandResult, run_command, start_command }
import ../descriptions { Description, flat }
import ../main { run_on, with_tool }

// The determinant is 0.12 sin(joint 2), which changes sign in the cells from -30 to 30.
test "a planar arm is singular where its elbow is straight" with scenarios {
  expected = """
    Joint   Min  Max  Step  Cells
        1   -90   90    90      2
        2  -150  150    60      5

    Sweeping 10 cells with a threshold of 0.00049.
    Found 2 singular cells in 1 region.

    Region 1: 2 cells within [-90, 90] [-30, 30]
      smallest |determinant| 0.06
      with the joints at (-90, -30)
      and the hand at (-0.15, -0.659808, 0)
        [-90,   0] [ -30,   30]  0.06         changes sign
        [  0,  90] [ -30,   30]  0.06         changes sign

    Joint 2 (up) against joint 1 (across)
     150 +----------------------------------------------------------------+
      90 |................................................................|
      30 |................................................................|
     -30 |1111111111111111111111111111111111111111111111111111111111111111|
     -90 |................................................................|
    -150 |................................................................|
         +----------------------------------------------------------------+
         -90                                                             90
    . clear   1-9 that region   # a later region   * several regions

    """
  with_tool(() => {
    expect run_command("planar.json --step 90,60") == CommandResult { stdout: expected }
  })
}

test "regions are numbered from the largest" with scenarios {
  with_tool(() => {
    report = run_command("elbow.json -s 360,5,10").stdout
    expect report.lines().filter(line => line.starts_with("Region")) == [
      "Region 1: 66 cells within [-160, 160] [-45, 110] [-55, 135]",
      "Region 2: 5 cells within [-160, 160] [-45, -35] [-135, -95]",
    ]
  })
}

test "a cell's angles are listed exactly, and --brief leaves the cells out" with scenarios {
  with_tool(() => {
    full = run_command("planar.json -s 180,0.25 -t 1e-9").stdout
    cells = full.lines().filter(line => line.starts_with("    ["))
    expect cells.map(line => line.first_bytes(33))
      == ["    [-90,  90] [  -0.25,    0.00]", "    [-90,  90] [   0.00,    0.25]"]
    expect run_command("planar.json -s 180,0.25 -t 1e-9 --brief").stdout.lines()
      == full.lines().filter(line => not cells.has(line))
  })
}

test "the report warns if the determinant has no sign" with scenarios {
  with_tool(() => {
    expect run_on(flat, "-s 45").stdout.contains("Warning: 3 joints move the hand in 2")
    expect not run_command("elbow.json -s 45").stdout.contains("Warning")
  })
}

test "a reader that goes away ends the tool with 141" with scenarios {
  with_tool(() => {
    process = start_command("planar.json -s 30")
    process.close_output()
    expect process.wait_for_exit(1m) == 141
  })
}

test "two joints that aren't in one plane are singular with the hand on the first axis"
    with scenarios {
  description = Description(`
    {"joints": [
      {"length": 0, "offset": 0.5, "twist": 90, "min": -90, "max": 90},
      {"length": 0.25, "min": -120, "max": 100}
    ]}
    `)
  options = "--step 180,30"
  expected = """
    Joint   Min  Max  Step  Cells
        1   -90   90   180      1
        2  -120  100    30      8

    Sweeping 8 cells with a threshold of 6.25e-05.
    Warning: 2 joints move the hand in 3 directions, so the determinant has no sign.
    A singular pose is found only if a corner near it is below the threshold.
    Found 4 singular cells in 2 regions.

    Region 1: 2 cells within [-90, 90] [-120, -60]
      smallest |determinant| 0
      with the joints at (-90, -90)
      and the hand at (0, 0, 0.25)
        [-90,  90] [-120,  -90]  0            below threshold
        [-90,  90] [ -90,  -60]  0            below threshold

    Region 2: 2 cells within [-90, 90] [60, 100]
      smallest |determinant| 0
      with the joints at (-90, 90)
      and the hand at (0, 0, 0.75)
        [-90,  90] [  60,   90]  0            below threshold
        [-90,  90] [  90,  100]  0            below threshold

    Joint 2 (up) against joint 1 (across)
     100 +----------------------------------------------------------------+
      90 |2222222222222222222222222222222222222222222222222222222222222222|
      60 |2222222222222222222222222222222222222222222222222222222222222222|
      30 |................................................................|
       0 |................................................................|
     -30 |................................................................|
     -60 |................................................................|
     -90 |1111111111111111111111111111111111111111111111111111111111111111|
    -120 |1111111111111111111111111111111111111111111111111111111111111111|
         +----------------------------------------------------------------+
         -90                                                             90
    . clear   1-9 that region   # a later region   * several regions

    """
  with_tool(() => {
    expect run_on(description, options) == CommandResult { stdout: expected }
  })
}
