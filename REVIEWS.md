# Reviews

## 2027-01-07, at e6acd1a

### Bug: with a small threshold, poses that are exactly singular are shown as clear
There's no warning, and it exits with 0. `--threshold 0` is refused, so a tiny threshold is how one
asks for just the cells that hold a singular pose. The smaller the unit of length, the sooner it shows.

- **Input:** examples/ur5.json with each `length` and `offset` in millimeters (times 1,000), and
  `--step 22.5 --orientation --hold 1=0,2=-60,4=-90,6=0 --brief --threshold 1e-9`.
  **Right:** 124 cells in 1 region, as at 1e-6, and as in meters at 1e-9. The wrist is in line at
  ±180 degrees, so the determinant there is exactly 0, which is below any threshold (SPEC.md, and
  rules 1 and 6 of NOTES.md). **Got:** 102 cells. The top and bottom rows of README.md's picture are
  mostly clear. At 1e-12 it's 85 cells in 3 regions, and the row from -22.5 to 0 has holes too.
- **Input:** `examples/planar.json --step 30 --threshold 1e-20`. **Right:** 12 cells, all those that
  touch the straight elbow, where the determinant, 0.12 sin(joint 2), is 0. NOTES.md says that a
  corner whose determinant is exactly 0 marks its cells. **Got:** 10. `[30, 60] [-30, 0]` and
  `[-60, -30] [0, 30]` are missing, and are drawn as clear.

### For the owner to decide
- **A threshold that equals a corner's determinant gives a ragged map.** `examples/planar.json
  --step 10 --threshold 0.06` cuts each of the bands at joint 2's limits in two, for 5 regions,
  though joint 1 never changes the determinant. There it's exactly 0.06, so neither band should be
  marked. Likewise, of corners that tie on paper, the one that's named isn't always the first.
- **A coarse step can miss everything, with no warning** (in NOTES.md). Two links of 1, with joint 2
  from -30 to 210, give "Found no singular cells" at `--step 240`, though 0 and 180 are singular.
- **With no sign, a singular pose between corners is missed** (the report warns). Three planar links
  of 1, with joints 2 and 3 from -45 to 45, give "Found no singular cells" at `--step 10`, though
  the arm is singular when straight. With a twist of 0.01 on joint 1, every cell is singular instead.
- **-180 and 180 don't meet** (in NOTES.md). So one folded elbow is two regions, and `--min-cells`
  judges each half alone. It could leave out a surface that's large enough as a whole.
- **A `#` may be a region that isn't listed** (in README.md), while the legend calls it "a later
  region". The ticket didn't want the picture to send anyone looking for one.

### Tried, with nothing else found
- 300 random arms of 2 to 8 joints, with and without `--orientation` and `--hold`, against a new
  model: cells, regions, order, smallest determinants and hands, and the same bytes with 7 tasks.
  Each also ran with `--min-cells` at each region's size and one above, 861 runs in all.
- Odd and extreme values for the options. Descriptions that are cut short, doubled, deeply nested,
  or have a repeated name or a byte-order mark, and ones read through a link or a pipe. A full disk
  and a closed standard output.
- 107 million cells (8 s, and 9 s with `--tasks 100000`), 13 million singular cells (750 MB),
  11,111 regions, seven and eight joints, and grids with millions of cells along one joint.
