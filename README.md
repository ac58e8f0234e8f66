# sweep

Finds the poses at which a robot arm's hand loses a direction of motion. It splits each joint's
range into cells, has several tasks work out the Jacobian's determinant at the cells' corners, and
lists the singular cells by connected region, with a coarse picture over two joints.

    stet build                                          # writes tmp/main
    tmp/main examples/planar.json --step 30
    tmp/main examples/elbow.json --step 360,1,1 --brief
    tmp/main examples/elbow.json --step 5 --threshold 0.002 --tasks 2 --picture 1 3

| Option | Meaning |
|-|-|
| `--step DEGREES` | A cell's size, or one for each joint, with commas between. Required |
| `--orientation` | Counts the hand's turning too, per radian, and not just its position |
| `--hold JOINT=DEGREES,...` | Keeps these joints, counted from 1, at these angles, and sweeps the others, of which there have to be two or more. A held joint isn't locked: it still counts in the determinant |
| `--threshold X` | Marks a cell if the determinant's magnitude at a corner is below X. The default is a thousandth of the arm's reach cubed, or squared if it's planar or has two joints. With `--orientation`, the reach ends at the last joint's axis |
| `--tasks N` | How many tasks sweep at once. The default is one for each core |
| `--picture ACROSS UP` | The swept joints to draw, counted from 1. The default is the first two after joint 1, or both if only two are swept |
| `--brief` | Describes each region without listing its cells |
| `--min-cells N` | Leaves out each region that has fewer than N cells. N is a whole number, at least 1, and the default is 1 |

It exits with 0 whether or not it finds singular cells, and with 2 if an option or the description
can't be used, or the report can't be written.

The first joint never changes the determinant, so holding it saves time. On four cores, 500 million
cells of a three-joint arm take about a minute, and so do 65 million of a six-axis arm with
`--orientation` and two joints held. Each singular cell takes about 60 bytes, and a long sweep takes
a megabyte or two more each minute.

## Describing an arm
A description is JSON with a list of 2 to 8 turning `joints`, from the base outward, in standard
Denavit-Hartenberg form. Distances are in any one unit, and angles are in degrees. See examples/.

| Field | Meaning |
|-|-|
| `length` | *a*: from this joint's axis to the next one's, or to the hand |
| `offset` | *d*: along this joint's axis. The default is 0 |
| `twist` | *α*: from this joint's axis to the next one's, about the link. The default is 0 |
| `angle_offset` | Added to the joint's angle to give *θ*. The default is 0 |
| `min`, `max` | The joint's limits |

Without `--orientation`, only the hand's position counts, and the determinant has a sign for a planar
arm with two joints, or any other with three. With it, that's three joints or six, and an arm with
fewer is refused. With any other number, only the threshold marks cells, and the report warns of
that. Any sweep can miss what happens between corners.

## Mapping a six-axis arm
examples/ur5.json is the table that Universal Robots publishes for the UR5, copied row for row, with
each joint limited to one turn.

| Joint | *a*, `length` | *d*, `offset` | *α*, `twist` |
|-|-|-|-|
| 1 | 0 | 0.089159 | 90 |
| 2 | -0.425 | 0 | 0 |
| 3 | -0.39225 | 0 | 0 |
| 4 | 0 | 0.10915 | 90 |
| 5 | 0 | 0.09465 | -90 |
| 6 | 0 | 0.0823 | 0 |

A straight wrist loses a direction of turning, so it takes `--orientation` to find it. Then neither
the first joint nor the last changes the determinant, and holding them saves time. The tool (the
last row) changes only the hand's position in the report.

    tmp/main examples/ur5.json --step 25 --orientation --hold 1=0,6=0 --brief

That picture is solid, since it looks through joint 5, and so always meets a straight wrist. To see
the singular poses apart, hold all but two joints:

    tmp/main examples/ur5.json --step 22.5 --orientation --hold 1=0,2=-60,4=-90,6=0 --brief

    Joint 5 (up) against joint 3 (across)
       180 +----------------------------------------------------------------+
     157.5 |1111111111111111111111111111111111111111111111111111111111111111|
       135 |1111................1111....11111111........................1111|
     112.5 |1111................1111....11111111........................1111|
        90 |1111................1111....11111111........................1111|
      67.5 |1111................1111....11111111........................1111|
        45 |1111................1111....11111111........................1111|
      22.5 |1111................1111....11111111........................1111|
         0 |1111111111111111111111111111111111111111111111111111111111111111|
     -22.5 |1111111111111111111111111111111111111111111111111111111111111111|
       -45 |1111................1111....11111111........................1111|
     -67.5 |1111................1111....11111111........................1111|
       -90 |1111................1111....11111111........................1111|
    -112.5 |1111................1111....11111111........................1111|
      -135 |1111................1111....11111111........................1111|
    -157.5 |1111................1111....11111111........................1111|
      -180 |1111111111111111111111111111111111111111111111111111111111111111|
           +----------------------------------------------------------------+
           -180                                                           180

The rows are the wrist, in line at 0 and ±180 degrees. The columns are the elbow, straight at 0 and
folded at ±180, and the wrist passing over the base, near -56.

## Leaving out the specks
When only the threshold marks cells, a map breaks up into specks. To read about just the big regions:

    tmp/main examples/ur5.json --step 10 --hold 1=0,6=0 --min-cells 1000 --brief

    Found 40,864 singular cells in 27 regions.
    Left out 24 regions with fewer than 1,000 cells.

The `Found` line still counts everything, and the regions that are listed read as they do without the
option. A region that's left out is still singular, so the picture still draws it, but never with
its number. It's a `#`, or a `*` where it shares a block with another region.

## What's proved, and what's tested
The proofs run from the arm that was read to the regions that are handed over to be printed. They
take the arm's determinant at a pose as given, and say nothing of a run that fails or panics.
src/space.stet states the rules for a cell, and `find_regions` in src/main.stet those for regions.

Proved:
- Each swept joint's cells run from limit to limit with no gap or overlap. Each cell of the grid has
  exactly one number, is in exactly one slice of the work, and is judged once when that is swept.
- A held joint has one cell, within its limits, and is at its angle in every pose that's judged, with
  no error but that of writing the angle as a float. The determinant is the whole arm's, whatever is
  held. Reading the joints and angles from `--hold` is only tested.
- With `--orientation`, the last joint's length, offset and twist change neither the determinant at
  any pose, to the last bit, nor the reach that sets the default threshold. That the report then
  differs only in the hand's position is only tested.
- The regions hold just the cells within the limits whose determinant changes sign between two of
  their own corners, or is below the threshold at one. Each cell has the right reason, and its own
  smallest determinant. The pose that's used for a corner is within 1e-8 degrees of the exact one.
- The map of singular cells is the same for any number of tasks, any size of slice and any order of
  arrival.
- No cell is in two regions, or twice in one. Cells that share a face are in the same region, and no
  region has a part that shares no face with the rest. The largest region comes first, and ties are
  in grid order.
- A region's smallest determinant is the smallest at any of its corners, and is the one at the
  corner that's named.
- Each region of `--min-cells` cells or more is handed over to be printed once, whole and in order,
  with its number among all the regions, and no other is. The `Found` line is given every region.
  The `Left out` line is asked for only if some are left out, and then once, with the right count.
- A block of the picture is marked clear if it has no singular cell, with a region's number if it
  has cells of just that region, and otherwise as having several. The angle that's worked out for a
  row's label is the one at which its cells start.
- Regions that are left out are marked too. A block's symbol is `.` only if it's marked clear, and is
  a number only if that's its own region's, and the region is listed.

Checked at run time, by a panic: every determinant is finite, and each slice that reaches the
collector is one of this sweep's and hasn't come before. The proof about the map relies on those
checks, since it can't see through the mailbox.

Only tested:
- The hand's position, the Jacobian and the determinant, with and without `--orientation`, against
  textbook formulas and geometric models.
- That a sweep finishes, with as many tasks at once as were asked for. It's run under simulated
  schedules and on real threads.
- That a sweep of any size starts in little memory.
- That `--min-cells` changes no byte of a region that's listed, or of a report with none left out.
- Reading the description and the options, the default threshold, and what's refused.
- All of the text: the totals, each region's extent, pose and hand, each cell's line, how numbers
  are written, and the rest of the picture's symbols and layout, including that it's to scale.
  test/whole_report.py compares every line with a separate model's, for chosen arms and random ones.
