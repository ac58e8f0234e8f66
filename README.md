# sweep

Finds the poses at which a robot arm's hand loses a direction of motion. It splits each joint's
range into cells, has several tasks work out the Jacobian's determinant at the cells' corners, and
lists the singular cells by connected region, with a coarse picture over two joints.

    stet build                                          # writes tmp/main
    tmp/main examples/planar.json --step 30
    tmp/main examples/elbow.json --step 360,1,1 --brief
    tmp/main examples/elbow.json --step 5 --threshold 0.002 --tasks 2 --picture 1 3

| Option | Meaning |
|-|-|
| `--step DEGREES` | A cell's size, or one for each joint, with commas between. Required |
| `--orientation` | Counts the hand's turning too, per radian, and not just its position |
| `--hold JOINT=DEGREES,...` | Keeps these joints, counted from 1, at these angles, and sweeps the others, of which there have to be two or more. A held joint isn't locked: it still counts in the determinant |
| `--threshold X` | Marks a cell if the determinant's magnitude at a corner is below X, to within the resolution that's given below. The default is a thousandth of the arm's reach cubed, or squared if it's planar or has two joints. With `--orientation`, the reach ends at the last joint's axis |
| `--tasks N` | How many tasks sweep at once. The default is one for each core |
| `--picture ACROSS UP` | The swept joints to draw, counted from 1. The default is the first two after joint 1, or both if only two are swept |
| `--brief` | Describes each region without listing its cells |
| `--min-cells N` | Leaves out each region that has fewer than N cells. N is a whole number, at least 1, and the default is 1 |

It exits with 0 whether or not it finds singular cells, and with 2 if an option or the description
can't be used, or the report can't be written.

The first joint never changes the determinant, so holding it saves time. On four cores, 500 million
cells of a three-joint arm take about a minute, and so do 65 million of a six-axis arm with
`--orientation` and two joints held. Each singular cell takes about 60 bytes. Apart from that, a sweep
takes under 10 MB for each task, whatever its steps and however long it runs.

## Describing an arm
A description is JSON with a list of 2 to 8 turning `joints`, from the base outward, in standard
Denavit-Hartenberg form. Distances are in any one unit, and angles are in degrees. See examples/.

| Field | Meaning |
|-|-|
| `length` | *a*: from this joint's axis to the next one's, or to the hand |
| `offset` | *d*: along this joint's axis. The default is 0 |
| `twist` | *α*: from this joint's axis to the next one's, about the link. The default is 0 |
| `angle_offset` | Added to the joint's angle to give *θ*. The default is 0 |
| `min`, `max` | The joint's limits |

Without `--orientation`, only the hand's position counts, and the determinant has a sign for a planar
arm with two joints, or any other with three. With it, that's three joints or six, and an arm with
fewer is refused. With any other number, only the threshold marks cells, and the report warns of
that. Any sweep can miss what happens between corners.

A calibrated arm's table can be used as it is. Where two axes are nearly parallel, it has huge
offsets that cancel, and those don't count in the reach.

## How fine a determinant is
The *resolution* is a trillionth (1e-12) of the reach cubed, or squared as for the default threshold.
So it's a billionth of that threshold, in any unit of length. Finer detail doesn't count:
- A determinant that's within the resolution of 0 reads `0`, and marks its cells at any threshold.
- Any other that's within the resolution of the threshold equals it, and so isn't below it.
- Corners that are within the resolution of the smallest determinant tie, and the first is named.

Rounding is far smaller than that, even with huge offsets or angles. The rule can still fail:
- A real difference that's finer than the resolution is lost, so a pose that's all but singular
  reads `0`. If it's just about the resolution, rounding decides whether it counts. Ties are judged
  among a region's cells and then in one cell, so the named corner may be two resolutions off.
- Distances are read to about 16 digits. If a pose is singular only because offsets of thousands of
  times the reach add up to some exact value, it may not read `0`, and a tiny threshold can miss it.
- With a reach under about 1e-50, the numbers are too small for floats to keep their digits.

## Mapping a six-axis arm
examples/ur5.json is the table that Universal Robots publishes for the UR5, copied row for row, with
each joint limited to one turn.

| Joint | *a*, `length` | *d*, `offset` | *α*, `twist` |
|-|-|-|-|
| 1 | 0 | 0.089159 | 90 |
| 2 | -0.425 | 0 | 0 |
| 3 | -0.39225 | 0 | 0 |
| 4 | 0 | 0.10915 | 90 |
| 5 | 0 | 0.09465 | -90 |
| 6 | 0 | 0.0823 | 0 |

A straight wrist loses a direction of turning, so it takes `--orientation` to find it. Then neither
the first joint nor the last changes the determinant, and holding them saves time. The tool (the
last row) changes only the hand's position in the report.

    tmp/main examples/ur5.json --step 25 --orientation --hold 1=0,6=0 --brief

That picture is solid, since it looks through joint 5, and so always meets a straight wrist. To see
the singular poses apart, hold all but two joints:

    tmp/main examples/ur5.json --step 22.5 --orientation --hold 1=0,2=-60,4=-90,6=0 --brief

    Joint 5 (up) against joint 3 (across)
       180 +----------------------------------------------------------------+
     157.5 |1111111111111111111111111111111111111111111111111111111111111111|
       135 |1111................1111....11111111........................1111|
     112.5 |1111................1111....11111111........................1111|
        90 |1111................1111....11111111........................1111|
      67.5 |1111................1111....11111111........................1111|
        45 |1111................1111....11111111........................1111|
      22.5 |1111................1111....11111111........................1111|
         0 |1111111111111111111111111111111111111111111111111111111111111111|
     -22.5 |1111111111111111111111111111111111111111111111111111111111111111|
       -45 |1111................1111....11111111........................1111|
     -67.5 |1111................1111....11111111........................1111|
       -90 |1111................1111....11111111........................1111|
    -112.5 |1111................1111....11111111........................1111|
      -135 |1111................1111....11111111........................1111|
    -157.5 |1111................1111....11111111........................1111|
      -180 |1111111111111111111111111111111111111111111111111111111111111111|
           +----------------------------------------------------------------+
           -180                                                           180

The rows are the wrist, in line at 0 and ±180 degrees. The columns are the elbow, straight at 0 and
folded at ±180, and the wrist passing over the base, near -56.

## Leaving out the specks
When only the threshold marks cells, a map breaks up into specks. To read about just the big regions:

    tmp/main examples/ur5.json --step 10 --hold 1=0,6=0 --min-cells 1000 --brief

    Found 40,864 singular cells in 27 regions.
    Left out 24 regions with fewer than 1,000 cells.

The `Found` line still counts everything, and the regions that are listed read as they do without the
option. A region that's left out is still singular, so the picture still draws it, but never with
its number. It's a `#`, or a `*` where it shares a block with another region.

## What's proved, and what's tested
src/space.stet states the rules for a cell, and `find_regions` in src/main.stet those for regions.
The proofs all have these limits:
- They take the determinant and the resolution as the program works them out, rounding and all. That
  an exactly singular pose reads 0 is only tested.
- They start after the description and the options are read, and end before the report is written.
  So they cover what's found and what's chosen for the report, but not its text.
- They say nothing of a run that fails or panics.

Proved:
- Each swept joint's cells run from limit to limit with no gap or overlap.
- Each cell is in exactly one slice of the work, and sweeping a slice judges each of its cells once.
- Each corner is judged at a pose within 1e-8 degrees of the exact one.
- A held joint has one cell, within its limits. It's at its angle in every pose that's judged, as
  nearly as a float can hold that. The determinant is the whole arm's, whatever is held.
- With `--orientation`, the last joint's length, offset and twist don't change the determinant at any
  pose, the resolution, or the reach that sets the default threshold.
- The first joint's angle doesn't change the determinant at any pose.
- The regions hold just the cells whose determinant changes sign between two of their corners, or at
  one is 0, or has a magnitude below the threshold by more than the resolution. Each cell has the
  right reason and smallest determinant.
- The singular cells are the same for any number of tasks, any size of slice and any order in which
  the slices finish.
- Each singular cell is in one region, once. Two cells are in the same region just when a chain of
  singular cells that share faces joins them. A joint's two ends don't meet, even at -180 and 180.
- The largest region comes first, and those of one size are in grid order.
- A region's smallest determinant has the smallest magnitude at any of its corners. The corner that's
  named is in the first cell that ties with that, and is the first to tie with that cell's smallest.
- Just the regions of `--min-cells` cells or more are chosen for the report: each once, whole, in
  order, and with the number that it has without the option. The rest are counted correctly for the
  `Left out` line, which is chosen only if there are any.
- The symbol that's chosen for a block of the picture is `.` just when the block has no singular
  cell, even of a region that's left out. It's a number only if the block's singular cells are all in
  that region, and the region is listed. Drawing each symbol in its place is only tested.

Checked on every run, which panics otherwise: each determinant is finite, and each slice that's
merged belongs to this sweep and hasn't been merged before. The proofs rely on those checks.

Only tested:
- The hand's position, the Jacobian and the determinant, with and without `--orientation`, against
  textbook formulas and geometric models.
- That a sweep finishes, with as many tasks at once as were asked for. It's run under simulated
  schedules and on real threads.
- That exactly singular poses read 0, and that equal determinants count as equal, in drawn arms and
  units. The first is also tried with huge offsets, tilted axes and thousands of turns.
- That a slight tilt between parallel axes changes the reach only slightly.
- That a sweep of any size starts in little memory, and that uneven steps take little.
- That with `--orientation`, changing the tool changes only the hand's position in the report.
- That `--min-cells` changes no byte of a region that's listed, or of a report with none left out.
- Reading the description and the options, such as `--step` and `--hold`, the default threshold, and
  what's refused.
- All of the text: the totals, each region's extent, pose and hand, each cell's line, and how numbers
  are written. That includes the picture's labels and scale, and when it shows a number, `#` or `*`.
  test/whole_report.py compares every line with a separate model's, for chosen arms and random ones.
