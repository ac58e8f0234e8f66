# Notes

## Open questions about the spec
None.

## Rules that must always hold
1. A cell is marked singular if, and only if, the determinant changes sign between two of its
   corners, or its smallest magnitude at a corner is below the threshold. Detail that's finer than
   the resolution, a trillionth of the reach cubed or squared, doesn't count.
2. I get the same map however many tasks I use, and whatever order their slices finish in.
3. Every cell inside my joint limits is evaluated exactly once, and no cell reaches outside them.
   A joint that I hold has just one cell, from its angle to its angle.
4. Two cells are in one region if, and only if, a chain of singular cells that share faces joins
   them. Touching at an edge or a corner isn't enough.
5. The smallest determinant that's reported for a region is the smallest at any of its corners.
6. The picture never shows a part of joint space as clear if it has a singular cell, even one whose
   region is left out.
7. With `--orientation`, changing the tool (the last joint's length, offset or twist) changes nothing
   in the report but the hand's position.
8. A held joint is at exactly my angle in every pose that's judged, and each such pose has the
   determinant that it has with nothing held. All the other rules hold with joints held.
9. With `--min-cells N`, every region of N cells or more is listed, and reads exactly as it does
   without the option, number and all. The picture never shows the number of any other.
10. If no region is left out, the report is exactly as it is without `--min-cells`.
11. A slight tilt between parallel axes changes the reach only slightly, however large the offsets
    become.
12. A cell with an exactly singular corner is never shown as clear, whatever my threshold or unit of
    length, within the limit that README.md gives.
13. Apart from what singular cells take, a sweep's memory stays small, whatever the steps.

## Other rules
- The hand has three directions, or two if the arm is planar. With `--orientation` it has six, or
  three, and an arm with fewer joints than that is refused.
- An arm is planar only if all its axes are exactly parallel. A twist of 0.01 is enough to end that.
- With as many joints as directions, the determinant is the ordinary one. With any other number, it's
  the product of the Jacobian's singular values, which has no sign, and the report warns of that.
- Only a cell's corners are judged, and a coarse step brings no warning. So a cell that two singular
  surfaces cross can be called clear, as an elbow's cell from -30 to 210 degrees is.
- A joint's two ends don't meet, so the cells at -180 and 180 degrees share no face.
- The "smallest determinant" is the one with the smallest magnitude.
- Cells start at a joint's lower limit, and the last is cut short at its upper one.
- Angles and steps have at most 6 decimal places, and are within a million degrees of 0. Distances
  are within 1e9 of 0. Anything else is refused, never rounded.
- A joint's `min` has to be below its `max`, and a name that the description doesn't have is refused.
- The threshold has to be above 0, so that a corner whose determinant is exactly 0 marks its cells.
  An arm with no reach has no default threshold.
- The default threshold is the same for any description of one arm. For its reach, each run of
  joints with parallel axes counts as one straight link, with their lengths added up and their net
  offset. An offset along the first axis only lifts the hand, so it's left out.
- With `--orientation`, the reach ends at the last joint's axis. It leaves out the last length, and
  all the offsets in the last run of parallel axes.
- For the reach, axes within 10 degrees of parallel are in one run, and those 30 or more from it
  aren't. In between, the reach moves evenly from the one reading to the other.
- Between tilted axes, a link's length is the distance across to the next axis, from where the run
  has got to. The first run is measured level with its end. If, with `--orientation`, it's the only
  run, it's measured from the base instead, so then an offset along the first axis counts slightly.
- A held joint still counts in the Jacobian, the warning and the default threshold. Its `--step` has
  to be valid, and changes nothing. Its angle is written with just the decimal places that it needs.
- `--hold` is refused for a joint that the arm doesn't have or that's held twice, for an angle outside
  the joint's limits, and if fewer than two joints are left. So is a `--picture` of a held joint.
- If `--hold` is given more than once, its lists are joined, so that no hold is silently dropped.
- Determinants are per radian, though angles are given in degrees.
- A grid whose corners can't be counted in 63 bits is refused. Any other is swept, however long that
  takes, and its size is printed first.
- Regions are numbered from the largest. Cells, and regions of one size, are in grid order, in which
  joint 1 changes fastest. If corners tie for the smallest determinant, to within the resolution,
  the first such cell's first such corner is reported.
- A cell that both changes sign and is below the threshold is listed as below the threshold.
- The picture has at most 64 by 24 blocks, and looks through all the other joints. A row's label is
  the angle at which it starts. Across, the picture is to scale, to within a character.
- A region that's left out still counts in the picture. A block that has only that region is a `#`,
  "a later region", and one that it shares with any other is a `*`.
- The `Left out` line comes straight after the `Found` line, and only if a region is left out.
- A `--min-cells` that doesn't fit in 63 bits is refused, as a grid of that size is.
