# sweep

Finds the poses at which a robot arm's hand loses a direction of motion. It splits each joint's
range into cells, has several tasks work out the Jacobian's determinant at the cells' corners, and
lists the singular cells by connected region, with a coarse picture over two joints.

    stet build                                          # writes tmp/main
    tmp/main examples/planar.json --step 30
    tmp/main examples/elbow.json --step 360,1,1 --brief
    tmp/main examples/elbow.json --step 5 --threshold 0.002 --tasks 2 --picture 1 3

| Option | Meaning |
|-|-|
| `--step DEGREES` | A cell's size, or one for each joint, with commas between. Required |
| `--threshold X` | Marks a cell if the determinant's magnitude at a corner is below X. The default is a thousandth of the arm's reach cubed, or squared if it's planar or has two joints |
| `--tasks N` | How many tasks sweep at once. The default is one for each core |
| `--picture ACROSS UP` | The joints to draw, counted from 1. The default is `2 3`, or `1 2` for two joints |
| `--brief` | Describes each region without listing its cells |

It exits with 0 whether or not it finds singular cells, and with 2 if an option or the description
can't be used, or the report can't be written.

The first joint never changes the determinant, so a step of 360 for it saves time. On four cores,
500 million cells of a three-joint arm take about a minute. Each singular cell takes about 60 bytes.

## Describing an arm
A description is JSON with a list of 2 to 8 turning `joints`, from the base outward, in standard
Denavit-Hartenberg form. Distances are in any one unit, and angles are in degrees. See examples/.

| Field | Meaning |
|-|-|
| `length` | *a*: from this joint's axis to the next one's, or to the hand |
| `offset` | *d*: along this joint's axis. The default is 0 |
| `twist` | *α*: from this joint's axis to the next one's, about the link. The default is 0 |
| `angle_offset` | Added to the joint's angle to give *θ*. The default is 0 |
| `min`, `max` | The joint's limits |

Only the hand's position counts, and not its orientation. The determinant has a sign for a planar
arm with two joints, or any other with three. With a different number, only the threshold marks
cells, and the report warns of that. So for a six-axis arm, it's best to describe the first three
joints, with the wrist's center as the hand. Any sweep can miss what happens between corners.

## What's proved, and what's tested
Proved, for every call that returns:
- Given the determinants at its corners, a cell is marked exactly when two differ in sign or one is
  below the threshold, and the smallest magnitude among them is found.
- Each joint's cells run from limit to limit with no gap or overlap. Each cell of the grid has
  exactly one number, and is in exactly one slice. A slice's findings are just its marked cells.
- The same findings merge into the same map in any order. There's no map while a slice is missing,
  and a map has no cell twice and none outside the grid.
- Cells that share a face are in the same region, and no region has a part that shares no face with
  the rest. A region's smallest determinant is the smallest of its cells'.
- No block of the picture that holds a singular cell is marked clear.

Checked at run time: no slice is merged twice, and every determinant is finite.

Only tested:
- The hand's position, the Jacobian and the determinant, against textbook formulas and a geometric
  model.
- That each cell is judged on its own corners' determinants however the grid is sliced, that its
  smallest is recorded with it, and that the tasks deliver every slice. So it's tested, against a
  plain sweep and on real threads, that the number of tasks doesn't change the report.
- That no region is listed twice, reading the description and options, and turning the regions and
  the picture's marks into text.
