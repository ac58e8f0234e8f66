# sweep

`sweep` finds the poses at which a robot arm's hand loses a direction of motion, as it does when the
elbow is straight. Such poses are called *singular*. Near one, a small move of the hand can make the
joints spin wildly, so whoever tunes an arm needs to know where they are.

You describe the arm and choose a step. The program splits each joint's range into steps, which makes
a grid of *cells*, and works out the determinant of the arm's Jacobian at each cell's corners. That
number is 0 at a singular pose. So a cell is singular if the determinant changes sign between two of
its corners, or if its magnitude at one is below a threshold. The report groups those cells into
regions, and draws a picture of them.

## A first sweep
examples/elbow.json describes an arm that has a turning base, a shoulder and an elbow:

    {
      "joints": [
        { "length": 0, "offset": 0.67, "twist": 90, "min": -160, "max": 160 },
        { "length": 0.43, "min": -45, "max": 110 },
        { "length": 0.35, "min": -135, "max": 135 }
      ]
    }

Its shoulder is 0.67 meters up, its upper arm is 0.43 long and its forearm is 0.35. Each joint turns
from its `min` to its `max`, in degrees.

Run these two commands in this folder. The first builds the program. The second sweeps the shoulder
in steps of 40 degrees and the elbow in steps of 45. Turning the first joint never changes the
determinant, so one step of 360 is enough for that.

    stet build
    tmp/main examples/elbow.json --step 360,40,45

It prints this report:

    Joint   Min  Max  Step  Cells
        1  -160  160   360      1
        2   -45  110    40      4
        3  -135  135    45      6

    Sweeping 24 cells with a threshold of 0.000474552.
    Found 12 singular cells in 2 regions.

    Region 1: 11 cells within [-160, 160] [-45, 110] [-90, 135]
      smallest |determinant| 0
      with the joints at (-160, -45, 0)
      and the hand at (-0.518281, -0.188639, 0.118457)
        [-160,  160] [ 75, 110] [ -90,  -45]  9.02151e-05  below threshold
        [-160,  160] [-45,  -5] [ -45,    0]  0            below threshold
        [-160,  160] [ -5,  35] [ -45,    0]  0            below threshold
        [-160,  160] [ 35,  75] [ -45,    0]  0            below threshold
        [-160,  160] [ 75, 110] [ -45,    0]  0            below threshold
        [-160,  160] [-45,  -5] [   0,   45]  0            below threshold
        [-160,  160] [ -5,  35] [   0,   45]  0            below threshold
        [-160,  160] [ 35,  75] [   0,   45]  0            below threshold
        [-160,  160] [ 75, 110] [   0,   45]  0            below threshold
        [-160,  160] [ 35,  75] [  45,   90]  0.00677976   changes sign
        [-160,  160] [ 35,  75] [  90,  135]  0.000803751  changes sign

    Region 2: 1 cell within [-160, 160] [-45, -5] [-135, -90]
      smallest |determinant| 0.00488935
      with the joints at (-160, -45, -135)
      and the hand at (0.043173, 0.015714, 0.365944)
        [-160,  160] [-45,  -5] [-135,  -90]  0.00488935   changes sign

    Joint 3 (up) against joint 2 (across)
     135 +--------------------------------------------------------------+
      90 |................................1111111111111111..............|
      45 |................................1111111111111111..............|
       0 |11111111111111111111111111111111111111111111111111111111111111|
     -45 |11111111111111111111111111111111111111111111111111111111111111|
     -90 |................................................11111111111111|
    -135 |2222222222222222..............................................|
         +--------------------------------------------------------------+
         -45                                                          110
    . clear   1-9 that region   # a later region   * several regions

## Reading the report
The table at the top shows how each joint was split. A joint's cells start at its lower limit, and
the last is cut short at its upper one. Below the table are the threshold and the totals.

**A region** is a group of singular cells that are joined through their faces. The regions are
numbered from the largest. A region's first line gives the angles that it spans, with one range for
each joint. The next three give the smallest magnitude of the determinant at any of its corners, the
first corner that has it, and the hand's x, y and z there. The z axis is the first joint's.

**A cell** has a line of its own under its region. The line gives the cell's range on each joint, the
smallest magnitude at its corners, and why it's singular. `changes sign` means that a singular pose
lies inside it. `below threshold` means that a corner is at or near one, and is the reason that's
given if both hold.

**The picture** shows two of the joints, and looks through all the others. Each row is labeled with
the angle at which it starts, and the labels underneath are the other joint's limits. In a fine grid,
one block of the picture stands for several cells.

| Symbol | What the block holds |
|-|-|
| `.` | It has no singular cell. |
| `1` to `9` | Its singular cells are all in the region of that number. |
| `#` | They're all in one region, which comes after the ninth or was left out by `--min-cells`. |
| `*` | They're in more than one region. |

In the picture above, the band from -45 to 45 degrees is the straight elbow. The cells above and below
it, and region 2, are where the hand crosses the base's axis.

## Describing your own arm
A description is JSON with a list of 2 to 8 turning `joints`, from the base outward, in standard
Denavit-Hartenberg form. Distances are in any one unit, and angles are in degrees. A name that isn't
in this table is refused.

| Field | Meaning |
|-|-|
| `length` | This is *a*, the distance from this joint's axis to the next one's, or to the hand. |
| `offset` | This is *d*, the distance along this joint's axis. The default is 0. |
| `twist` | This is *α*, the angle from this joint's axis to the next one's, about the link. The default is 0. |
| `angle_offset` | This is added to the joint's angle to give *θ*. The default is 0. |
| `min`, `max` | These are the joint's limits, and `min` has to be below `max`. |

You can copy a maker's table row for row, as examples/ur5.json does for Universal Robots' UR5. You can
use a calibrated arm's table as it is, too. Where two axes are nearly parallel, such a table has huge
offsets that cancel, and they do no harm.

## Options
Only `--step` is required. Joints are counted from 1.

| Option | What it does |
|-|-|
| `--step DEGREES` | It sets a cell's size. Give one size, or one for each joint with commas between. |
| `--threshold X` | It marks each cell whose determinant has a magnitude below X at a corner. X has to be above 0. |
| `--orientation` | It counts the hand's turning, per radian, as well as its position. |
| `--hold JOINT=DEGREES,...` | It keeps these joints at these angles and sweeps the others, of which there have to be two or more. A held joint isn't locked, so it still counts in the determinant. |
| `--picture ACROSS UP` | It chooses the two swept joints to draw. The default is the first two after joint 1, or both if only two are swept. |
| `--brief` | It describes each region without listing its cells. |
| `--min-cells N` | It leaves out each region that has fewer than N cells. N is a whole number, at least 1, and the default is 1. |
| `--tasks N` | It sets how many tasks sweep at once, which never changes the report. The default is one for each core. |

The default threshold is a thousandth of the arm's *scale*. That's its reach cubed, or squared if the
arm is planar or has two joints. With `--orientation`, the reach ends at the last joint's axis.

The program exits with 0 whether or not it finds singular cells. It exits with 2 if an option or the
description can't be used, or if the report can't be written.

### Mapping a six-axis arm
A straight wrist loses a direction of turning, so it takes `--orientation` to find it. Then neither
the first joint nor the last changes the determinant, and holding them saves time. The tool, which is
the last joint's link, changes only the hand's position in the report.

A picture that looks through joint 5 is solid, since it always meets a straight wrist. To see the
singular poses apart, hold all but two joints:

    tmp/main examples/ur5.json --step 22.5 --orientation --hold 1=0,2=-60,4=-90,6=0 --brief

The report has this picture:

    Joint 5 (up) against joint 3 (across)
       180 +----------------------------------------------------------------+
     157.5 |1111111111111111111111111111111111111111111111111111111111111111|
       135 |1111................1111....11111111........................1111|
     112.5 |1111................1111....11111111........................1111|
        90 |1111................1111....11111111........................1111|
      67.5 |1111................1111....11111111........................1111|
        45 |1111................1111....11111111........................1111|
      22.5 |1111................1111....11111111........................1111|
         0 |1111111111111111111111111111111111111111111111111111111111111111|
     -22.5 |1111111111111111111111111111111111111111111111111111111111111111|
       -45 |1111................1111....11111111........................1111|
     -67.5 |1111................1111....11111111........................1111|
       -90 |1111................1111....11111111........................1111|
    -112.5 |1111................1111....11111111........................1111|
      -135 |1111................1111....11111111........................1111|
    -157.5 |1111................1111....11111111........................1111|
      -180 |1111111111111111111111111111111111111111111111111111111111111111|
           +----------------------------------------------------------------+
           -180                                                           180

The rows are the wrist, which is in line at 0 and ±180 degrees. The columns are the elbow, which is
straight at 0 and folded at ±180, and the wrist passing over the base, near -56.

### Leaving out small regions
When only the threshold marks cells, a map breaks up into specks. This lists just the large regions:

    tmp/main examples/ur5.json --step 10 --hold 1=0,6=0 --min-cells 1000 --brief

Its totals still count everything, and the next line says what's missing:

    Found 40,864 singular cells in 27 regions.
    Left out 24 regions with fewer than 1,000 cells.

The regions that are listed read as they do without the option. One that's left out is still
singular, so the picture still draws it, but never with its number.

## Limits
**Only corners are judged.** A sweep can miss what happens between them, and a coarse step brings no
warning. If two singular surfaces cross one cell, the sign changes twice, and the cell can look clear.

**Some arms' determinants have no sign.** There's a sign only if the arm has as many joints as its
hand has directions. The hand has three, or two if the arm is planar. With `--orientation` it has six,
or three, and an arm with fewer joints than that is refused. Where there's no sign, only the threshold
marks cells, and the report warns of that.

**A joint's two ends don't meet,** even at -180 and 180 degrees. So one folded elbow can be two regions.

**Numbers have bounds.** Angles and steps have at most 6 decimal places, and are within a million
degrees of 0. Distances are within 1e9 of 0. Anything else is refused, and is never rounded.

**A fine grid takes time.** On four cores, 500 million cells of a three-joint arm take about a minute,
and so do 65 million of a six-axis arm with `--orientation` and two joints held. Each singular cell
takes about 60 bytes. Apart from that, a sweep takes under 10 MB for each task, whatever its steps and
however long it runs.

**Determinants have a resolution,** which is a trillionth (1e-12) of the scale, and so a billionth of
the default threshold. Finer detail doesn't count:
- A determinant that's within the resolution of 0 reads `0`, and marks its cells at any threshold.
- Any other that's within the resolution of the threshold equals it, and so isn't below it.
- Corners that are within the resolution of the smallest determinant tie, and the first is named.

Rounding is far smaller than that, even with huge offsets or angles. The rule can still fail:
- A real difference that's finer than the resolution is lost, so a pose that's all but singular
  reads `0`. If it's just about the resolution, rounding decides whether it counts. Ties are judged
  among a region's cells and then in one cell, so the named corner may be two resolutions off.
- Distances are read to about 16 digits. If a pose is singular only because offsets of thousands of
  times the reach add up to some exact value, it may not read `0`, and a tiny threshold can miss it.
- With a reach under about 1e-50, the numbers are too small for floats to keep their digits.

## What's proved, and what's only tested
`stet prove` checks the proofs, and `stet test --thorough --scripts` runs the tests. src/space.stet
states the rules for a cell. The names in parentheses below are those of the rules for regions, in
src/region_rules.stet and src/regions.stet.

The proofs all have these limits:
- They take the determinant and the resolution as the program works them out, rounding and all. That
  an exactly singular pose reads 0 is only tested.
- They start after the description and the options are read, and end before the report is written.
  So they cover what's found and what's chosen for the report, but not its text.
- They say nothing of a run that fails or panics.

These are proved:
- Each swept joint's cells run from limit to limit with no gap or overlap.
- The tasks share the work in slices. Each cell is in exactly one slice, and sweeping a slice judges
  each of its cells once.
- Each corner is judged at a pose within 1e-8 degrees of the exact one.
- A held joint has one cell, within its limits. It's at its angle in every pose that's judged, as
  nearly as a float can hold that. The determinant is the whole arm's, whatever is held.
- With `--orientation`, the last joint's length, offset and twist don't change the determinant at any
  pose, the resolution, or the reach that sets the default threshold.
- The first joint's angle doesn't change the determinant at any pose.
- The regions hold just the cells whose determinant changes sign between two of their corners, or at
  one is 0, or has a magnitude below the threshold by more than the resolution
  (`hold_just_the_singular_cells`).
- Each cell has the right reason and smallest determinant (`describe_their_cells`).
- The singular cells are the same for any number of tasks, any size of slice and any order in which
  the slices finish.
- Each singular cell is in one region, once. Two cells are in the same region just when a chain of
  singular cells that share faces joins them, and a joint's two ends share none
  (`are_joined_by_faces`).
- The largest region comes first, and those of one size are in grid order (`are_in_order`).
- A region's smallest determinant has the smallest magnitude at any of its corners
  (`has_smallest_determinant`).
- The corner that's named is in the first cell that ties with that, and is the first to tie with that
  cell's smallest (`names_first_tie`).
- Just the regions of `--min-cells` cells or more are chosen for the report: each once, whole, in
  order, and with the number that it has without the option. The rest are counted correctly for the
  `Left out` line, which is chosen only if there are any.
- The symbol that's chosen for a block of the picture is `.` just when the block has no singular
  cell, even of a region that's left out. It's a number only if the block's singular cells are all in
  that region, and the region is listed. Drawing each symbol in its place is only tested.

Two things are checked on every run, which panics otherwise. Each determinant is finite, and each
slice that's merged belongs to this sweep and hasn't been merged before. The proofs rely on both.

These are only tested:
- The hand's position, the Jacobian and the determinant match textbook formulas and geometric models,
  with and without `--orientation`.
- A sweep finishes, with as many tasks at once as were asked for. It's run under simulated schedules
  and on real threads.
- Exactly singular poses read 0, and equal determinants count as equal, in drawn arms and units. The
  first is also tried with huge offsets, tilted axes and thousands of turns.
- A slight tilt between parallel axes changes the reach only slightly.
- A sweep of any size starts in little memory, and uneven steps take little.
- With `--orientation`, changing the tool changes only the hand's position in the report.
- `--min-cells` changes no byte of a region that's listed, or of a report with none left out.
- The description and the options are read correctly, the default threshold is right, and what can't
  be used is refused.
- The report's text is right. That covers the totals, each region's extent, pose and hand, each cell's
  line, how numbers are written, the picture's labels and scale, and when it shows a number, `#` or
  `*`. test/whole_report.py compares every line with a separate model's, for chosen arms and random
  ones.
