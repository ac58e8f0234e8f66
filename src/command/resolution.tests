// Determinants that are 0, equal the threshold or tie, which rounding mustn't decide.
import server/scenarios { CommandResult, run_command }
import ../descriptions { Description, planar, ur5 }
import ../main { run_on, ur5_slice, with_tool }

test "a tiny threshold finds all of a straight wrist, in millimeters" with scenarios {
  description = ur5.in_millimeters()
  expected = """
    Joint   Min  Max  Step  Cells
        1     0    0  held      1
        2   -60  -60  held      1
        3  -180  180  22.5     16
        4   -90  -90  held      1
        5  -180  180  22.5     16
        6     0    0  held      1

    Sweeping 256 cells with a threshold of 1e-09.
    The hand's orientation counts.
    Found 124 singular cells in 1 region.

    Region 1: 124 cells within [0, 0] [-60, -60] [-180, 180] [-90, -90] [-180, 180] [0, 0]
      smallest |determinant| 0
      with the joints at (0, -60, -180, -90, -180, 0)
      and the hand at (30.95, -26.85, 35.552028)

    Joint 5 (up) against joint 3 (across)
       180 +----------------------------------------------------------------+
     157.5 |1111111111111111111111111111111111111111111111111111111111111111|
       135 |1111................1111....11111111........................1111|
     112.5 |1111................1111....11111111........................1111|
        90 |1111................1111....11111111........................1111|
      67.5 |1111................1111....11111111........................1111|
        45 |1111................1111....11111111........................1111|
      22.5 |1111................1111....11111111........................1111|
         0 |1111111111111111111111111111111111111111111111111111111111111111|
     -22.5 |1111111111111111111111111111111111111111111111111111111111111111|
       -45 |1111................1111....11111111........................1111|
     -67.5 |1111................1111....11111111........................1111|
       -90 |1111................1111....11111111........................1111|
    -112.5 |1111................1111....11111111........................1111|
      -135 |1111................1111....11111111........................1111|
    -157.5 |1111................1111....11111111........................1111|
      -180 |1111111111111111111111111111111111111111111111111111111111111111|
           +----------------------------------------------------------------+
           -180                                                           180
    . clear   1-9 that region   # a later region   * several regions

    """
  with_tool(() => {
    expect run_on(description, "{ur5_slice} --threshold 1e-9 --brief")
      == CommandResult { stdout: expected }
  })
}

test "a straight elbow's determinant reads 0, and is below any threshold" with scenarios {
  expected = """
    Joint   Min  Max  Step  Cells
        1   -90   90    30      6
        2  -150  150    30     10

    Sweeping 60 cells with a threshold of 1e-20.
    Found 12 singular cells in 1 region.

    Region 1: 12 cells within [-90, 90] [-30, 30]
      smallest |determinant| 0
      with the joints at (-90, 0)
      and the hand at (0, -0.7, 0)
        [-90, -60] [ -30,    0]  0            below threshold
        [-60, -30] [ -30,    0]  0            below threshold
        [-30,   0] [ -30,    0]  0            below threshold
        [  0,  30] [ -30,    0]  0            below threshold
        [ 30,  60] [ -30,    0]  0            below threshold
        [ 60,  90] [ -30,    0]  0            below threshold
        [-90, -60] [   0,   30]  0            below threshold
        [-60, -30] [   0,   30]  0            below threshold
        [-30,   0] [   0,   30]  0            below threshold
        [  0,  30] [   0,   30]  0            below threshold
        [ 30,  60] [   0,   30]  0            below threshold
        [ 60,  90] [   0,   30]  0            below threshold

    Joint 2 (up) against joint 1 (across)
     150 +------------------------------------------------------------+
     120 |............................................................|
      90 |............................................................|
      60 |............................................................|
      30 |............................................................|
       0 |111111111111111111111111111111111111111111111111111111111111|
     -30 |111111111111111111111111111111111111111111111111111111111111|
     -60 |............................................................|
     -90 |............................................................|
    -120 |............................................................|
    -150 |............................................................|
         +------------------------------------------------------------+
         -90                                                         90
    . clear   1-9 that region   # a later region   * several regions

    """
  with_tool(() => {
    expect run_command("planar.json --step 30 --threshold 1e-20")
      == CommandResult { stdout: expected }
  })
}

test "a folded elbow's determinant reads 0, and is below any threshold" with scenarios {
  description = Description(`
    {"joints": [{"length": 1, "min": -90, "max": 90}, {"length": 1, "min": -180, "max": 180}]}
    `)
  expected = """
    Joint   Min  Max  Step  Cells
        1   -90   90    90      2
        2  -180  180    90      4

    Sweeping 8 cells with a threshold of 1e-20.
    Found 8 singular cells in 1 region.

    Region 1: 8 cells within [-90, 90] [-180, 180]
      smallest |determinant| 0
      with the joints at (-90, -180)
      and the hand at (0, 0, 0)

    Joint 2 (up) against joint 1 (across)
     180 +----------------------------------------------------------------+
      90 |1111111111111111111111111111111111111111111111111111111111111111|
       0 |1111111111111111111111111111111111111111111111111111111111111111|
     -90 |1111111111111111111111111111111111111111111111111111111111111111|
    -180 |1111111111111111111111111111111111111111111111111111111111111111|
         +----------------------------------------------------------------+
         -90                                                             90
    . clear   1-9 that region   # a later region   * several regions

    """
  with_tool(() => {
    expect run_on(description, "--step 90 --threshold 1e-20 --brief")
      == CommandResult { stdout: expected }
  })
}

// At the lower limit, the determinant is 0.12 sin(0.00001 degrees), or 2.0944e-8.
test "a determinant that's small, but not 0, still counts" with scenarios {
  description = planar.with_joint(2, "min: 1e-05, max: 90")
  expected = """
    Joint      Min  Max  Step  Cells
        1      -90   90    45      4
        2  0.00001   90    45      2

    Sweeping 8 cells with a threshold of 1e-08.
    Found no singular cells.

    Joint 2 (up) against joint 1 (across)
          90 +----------------------------------------------------------------+
    45.00001 |................................................................|
     0.00001 |................................................................|
             +----------------------------------------------------------------+
             -90                                                             90
    . clear   1-9 that region   # a later region   * several regions

    """
  with_tool(() => {
    expect run_on(description, "--step 45 --threshold 1e-8") == CommandResult { stdout: expected }
    expect run_on(description, "--step 45 --threshold 2.1e-8").stdout
      .contains("smallest |determinant| 2.0944e-08\n")
  })
}

// Its magnitude is exactly 0.06 where joint 2 is at 30 or 150 degrees, on either side of 0.
test "a determinant that equals the threshold isn't below it" with scenarios {
  expected = """
    Joint   Min  Max  Step  Cells
        1   -90   90    10     18
        2  -150  150    10     30

    Sweeping 540 cells with a threshold of 0.06.
    Found 108 singular cells in 1 region.

    Region 1: 108 cells within [-90, 90] [-30, 30]
      smallest |determinant| 0
      with the joints at (-90, 0)
      and the hand at (0, -0.7, 0)

    Joint 2 (up) against joint 1 (across)
     150 +------------------------------------------------------+
     130 |......................................................|
     110 |......................................................|
      90 |......................................................|
      70 |......................................................|
      50 |......................................................|
      30 |......................................................|
      10 |111111111111111111111111111111111111111111111111111111|
     -10 |111111111111111111111111111111111111111111111111111111|
     -30 |111111111111111111111111111111111111111111111111111111|
     -50 |......................................................|
     -70 |......................................................|
     -90 |......................................................|
    -110 |......................................................|
    -130 |......................................................|
    -150 |......................................................|
         +------------------------------------------------------+
         -90                                                   90
    . clear   1-9 that region   # a later region   * several regions

    """
  with_tool(() => {
    expect run_command("planar.json --step 10 --threshold 0.06 --brief")
      == CommandResult { stdout: expected }
  })
}

test "of corners that tie, the first is named" with scenarios {
  expected = """
    Joint   Min  Max  Step  Cells
        1  -160  160    50      7
        2   -45  110    50      4
        3  -135  135    50      6

    Sweeping 168 cells with a threshold of 0.000474552.
    Found 70 singular cells in 2 regions.

    Region 1: 63 cells within [-160, 160] [-45, 110] [-85, 135]
      smallest |determinant| 0.000726398
      with the joints at (-160, 105, -35)
      and the hand at (-0.007907, -0.002878, 1.414241)

    Region 2: 7 cells within [-160, 160] [-45, 5] [-135, -85]
      smallest |determinant| 0.00488935
      with the joints at (-160, -45, -135)
      and the hand at (0.043173, 0.015714, 0.365944)

    Joint 3 (up) against joint 2 (across)
     135 +--------------------------------------------------+
     115 |................1111111111111111..................|
      65 |................11111111111111111111111111111111..|
      15 |................................1111111111111111..|
     -35 |11111111111111111111111111111111111111111111111111|
     -85 |................................................11|
    -135 |2222222222222222..................................|
         +--------------------------------------------------+
         -45                                              110
    . clear   1-9 that region   # a later region   * several regions

    """
  with_tool(() => {
    expect run_command("elbow.json --step 50 --brief") == CommandResult { stdout: expected }
  })
}

test "of corners that are exactly singular, the first is named" with scenarios {
  expected = """
    Joint   Min  Max  Step  Cells
        1     0    0  held      1
        2  -180  180    20     18
        3  -180  180    20     18
        4   -90  -90  held      1
        5    90   90  held      1
        6     0    0  held      1

    Sweeping 324 cells with a threshold of 0.000776549.
    The hand's orientation counts.
    Found 120 singular cells in 1 region.

    Region 1: 120 cells within [0, 0] [-180, 180] [-180, 180] [-90, -90] [90, 90] [0, 0]
      smallest |determinant| 0
      with the joints at (0, -180, -180, -90, 90, 0)
      and the hand at (-0.0619, -0.10915, 0.171459)

    Joint 3 (up) against joint 2 (across)
     180 +------------------------------------------------------+
     160 |111111111111111111111111111111111111111111111111111111|
     140 |111.....................111111.....................111|
     120 |111111.....................111111.....................|
     100 |...111........................111.....................|
      80 |...111111.....................111111..................|
      60 |......111........................111..................|
      40 |......111111.....................111111...............|
      20 |.........111111.....................111111............|
       0 |111111111111111111111111111111111111111111111111111111|
     -20 |111111111111111111111111111111111111111111111111111111|
     -40 |............111111.....................111111.........|
     -60 |...............111111.....................111111......|
     -80 |..................111........................111......|
    -100 |..................111111.....................111111...|
    -120 |.....................111........................111...|
    -140 |.....................111111.....................111111|
    -160 |111.....................111111.....................111|
    -180 |111111111111111111111111111111111111111111111111111111|
         +------------------------------------------------------+
         -180                                                 180
    . clear   1-9 that region   # a later region   * several regions

    """
  with_tool(() => {
    expect run_command("ur5.json --step 20 --orientation --hold 1=0,4=-90,5=90,6=0 --brief")
      == CommandResult { stdout: expected }
  })
}

// The magnitude is the same at both of joint 2's limits, and larger between them.
test "a tie that doesn't come from the first joint goes to the first corner too" with scenarios {
  with_tool(() => {
    for low in 1..90 {
      description = planar.with_joint(2, "min: {low}, max: {180 - low}")
      for step in [90, 180] {
        expect run_on(description, "--step {step} --threshold 1").stdout
          .contains("with the joints at (-90, {low})")
      }
    }
  })
}
