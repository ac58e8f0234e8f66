# Notes

## Open questions about the spec
None.

## Rules that must always hold
1. A cell is marked singular if, and only if, the determinant changes sign between two of its
   corners, or its smallest magnitude at a corner is below the threshold. Detail that's finer than
   the resolution doesn't count. The threshold has to be above 0, and a cell with an exactly singular
   corner is never shown as clear, whatever my threshold or unit of length, within the limits that
   README.md gives.
2. I get the same map however many tasks I use, and whatever order their slices finish in.
3. Every cell inside my joint limits is evaluated exactly once, and no cell reaches outside them.
   A joint that I hold has just one cell, from its angle to its angle.
4. Two cells are in one region if, and only if, a chain of singular cells that share faces joins
   them. Touching at an edge or a corner isn't enough.
5. The smallest determinant that's reported for a region has the smallest magnitude at any of its
   corners.
6. The picture never shows a part of joint space as clear if it has a singular cell, even one whose
   region is left out.
7. With `--orientation`, changing the tool (the last joint's length, offset or twist) changes nothing
   in the report but the hand's position.
8. A held joint is at exactly my angle in every pose that's judged, and each such pose has the
   determinant that it has with nothing held.
9. With `--min-cells N`, every region of N cells or more is listed, and reads exactly as it does
   without the option, number and all. The picture never shows the number of any other. If there is
   no other, the whole report is exactly as it is without the option.
10. A slight tilt between parallel axes changes the reach only slightly, however large the offsets
    become.
11. Apart from what singular cells take, a sweep's memory stays small, whatever the steps.

## Other rules
- An arm is planar only if all its axes are exactly parallel, so a twist of 0.01 ends that.
- With as many joints as directions, the determinant is the ordinary one. With any other number, it's
  the product of the Jacobian's singular values. It's per radian, though angles are given in degrees.
- The reach, and so the default threshold, is the same for any description of one arm. An arm with no
  reach has no default threshold. The reach adds up the arm's runs of parallel axes:
  - Each run counts as one straight link, with its lengths added up and its net offset. Between tilted
    axes, a length is the distance across to the next axis, from where the run has got to.
  - Axes within 10 degrees of parallel are in one run, and those 30 or more from it aren't. In
    between, the reach moves evenly from the one reading to the other.
  - The first run is measured level with its end, since an offset along the first axis only lifts the
    hand.
  - With `--orientation`, the last run leaves out the last length and all its offsets. If it's also
    the first run, it's measured from the base, so then an offset along the first axis counts slightly.
- A held joint counts in the warning and the default threshold. Its `--step` has to be valid, and
  changes nothing. Its angle is written with just the decimal places that it needs.
- `--hold` is refused for a joint that the arm doesn't have or that's held twice, and for an angle
  outside the joint's limits. So is a `--picture` of a held joint.
- If `--hold` is given more than once, its lists are joined, so that no hold is silently dropped. Any
  other option that's repeated takes its last value.
- A grid whose corners can't be counted in 63 bits is refused, and so is a `--min-cells` that doesn't
  fit in them. Any other grid is swept, however long that takes, and its size is printed first.
- Cells, and regions of one size, are in grid order, in which joint 1 changes fastest.
- The picture has at most 64 by 24 blocks. Across, it's to scale, to within a character.
