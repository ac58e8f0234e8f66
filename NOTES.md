# Notes

## Open questions about the spec
- **What is the determinant when the Jacobian isn't square?** The hand's position has three
  directions, or two if all the joints' axes are parallel. With as many joints as directions, it's
  the ordinary determinant. With any other number, we use the product of the Jacobian's singular
  values. That has no sign, so only the threshold can mark a cell, and a singular pose between
  corners can be missed. The report warns of this. A measured twist of 0.01 is enough: with that on
  its first joint, examples/planar.json at `--step 4` finds nothing where the elbow is straight.
  Should nearly parallel axes count as parallel?
- **Does a cell's "smallest magnitude" include its inside?** We look only at corners. So a cell that
  two singular surfaces cross can be called clear, with no warning, as an elbow's cell from -30 to
  210 degrees is. Should a coarse step bring a warning?
- **Should the hand's orientation count?** The spec names only its position, so a wrist that loses
  a direction of turning isn't found.
- **Do a joint's two ends meet if it turns a full circle?** We say no: a joint can't pass its limit,
  so the cells at -180 and 180 degrees share no face.
- **Is a "joint offset" a distance or an angle?** A description can give both.
- **Is the "smallest determinant" the most negative one?** We take it as the smallest magnitude.

## Rules that must always hold
1. A cell is marked singular if, and only if, the determinant changes sign between two of its
   corners, or its smallest magnitude at a corner is below the threshold.
2. I get the same map however many tasks I use, and whatever order their slices finish in.
3. Every cell inside my joint limits is evaluated exactly once, and no cell reaches outside them.
4. Two cells are in one region if, and only if, a chain of singular cells that share faces joins
   them. Touching at an edge or a corner isn't enough.
5. The smallest determinant that's reported for a region is the smallest at any of its corners.
6. The picture never shows a part of joint space as clear if it has a singular cell.

## Other rules
- Cells start at a joint's lower limit, and the last is cut short at its upper one.
- Angles and steps have at most 6 decimal places, and are within a million degrees of 0. Distances
  are within 1e9 of 0. Anything else is refused, never rounded.
- A joint's `min` has to be below its `max`, and a name that the description doesn't have is refused.
- The threshold has to be above 0, so that a corner whose determinant is exactly 0 marks its cells.
  An arm with no reach has no default threshold.
- The default threshold is the same for any description of one arm. For its reach, each run of
  joints with parallel axes counts as one straight link, with their lengths added up and their net
  offset. An offset along the first axis only lifts the hand, so it's left out.
- Determinants are per radian, though angles are given in degrees.
- A grid whose corners can't be counted in 63 bits is refused. Any other is swept, however long that
  takes, and its size is printed first.
- Regions are numbered from the largest. Cells, and regions of one size, are in grid order, in which
  joint 1 changes fastest. If corners tie for the smallest determinant, the first such cell's
  first such corner is reported.
- A cell that both changes sign and is below the threshold is listed as below the threshold.
- The picture has at most 64 by 24 blocks, and looks through all the other joints. A row's label is
  the angle at which it starts. Across, the picture is to scale, to within a character.
