# Reviews

## 2027-01-07, at e6acd1a

### Bug: with a small threshold, poses that are exactly singular are shown as clear
There's no warning, and it exits with 0. `--threshold 0` is refused, so a tiny threshold is how one
asks for just the cells that hold a singular pose. The smaller the unit of length, the sooner it shows.

- **Input:** examples/ur5.json with each `length` and `offset` in millimeters (times 1,000), and
  `--step 22.5 --orientation --hold 1=0,2=-60,4=-90,6=0 --brief --threshold 1e-9`.
  **Right:** 124 cells in 1 region, as at 1e-6, and as in meters at 1e-9. The wrist is in line at
  ±180 degrees, so the determinant there is exactly 0, which is below any threshold (SPEC.md, and
  rules 1 and 6 of NOTES.md). **Got:** 102 cells. The top and bottom rows of README.md's picture are
  mostly clear. At 1e-12 it's 85 cells in 3 regions, and the row from -22.5 to 0 has holes too.
- **Input:** `examples/planar.json --step 30 --threshold 1e-20`. **Right:** 12 cells, all those that
  touch the straight elbow, where the determinant, 0.12 sin(joint 2), is 0. NOTES.md says that a
  corner whose determinant is exactly 0 marks its cells. **Got:** 10. `[30, 60] [-30, 0]` and
  `[-60, -30] [0, 30]` are missing, and are drawn as clear.

### For the owner to decide
- **A threshold that equals a corner's determinant gives a ragged map.** `examples/planar.json
  --step 10 --threshold 0.06` cuts each of the bands at joint 2's limits in two, for 5 regions,
  though joint 1 never changes the determinant. There it's exactly 0.06, so neither band should be
  marked. Likewise, of corners that tie on paper, the one that's named isn't always the first.
- **A coarse step can miss everything, with no warning** (in NOTES.md). Two links of 1, with joint 2
  from -30 to 210, give "Found no singular cells" at `--step 240`, though 0 and 180 are singular.
- **With no sign, a singular pose between corners is missed** (the report warns). Three planar links
  of 1, with joints 2 and 3 from -45 to 45, give "Found no singular cells" at `--step 10`, though
  the arm is singular when straight. With a twist of 0.01 on joint 1, every cell is singular instead.
- **-180 and 180 don't meet** (in NOTES.md). So one folded elbow is two regions, and `--min-cells`
  judges each half alone. It could leave out a surface that's large enough as a whole.
- **A `#` may be a region that isn't listed** (in README.md), while the legend calls it "a later
  region". The ticket didn't want the picture to send anyone looking for one.

### Tried, with nothing else found
- 300 random arms of 2 to 8 joints, with and without `--orientation` and `--hold`, against a new
  model: cells, regions, order, smallest determinants and hands, and the same bytes with 7 tasks.
  Each also ran with `--min-cells` at each region's size and one above, 861 runs in all.
- Odd and extreme values for the options. Descriptions that are cut short, doubled, deeply nested,
  or have a repeated name or a byte-order mark, and ones read through a link or a pipe. A full disk
  and a closed standard output.
- 107 million cells (8 s, and 9 s with `--tasks 100000`), 13 million singular cells (750 MB),
  11,111 regions, seven and eight joints, and grids with millions of cells along one joint.

## 2027-01-07, at dd756dc

A second look at the same code, where the review above didn't go. Its bug is still there.

### Bug: if two axes are nearly parallel, the default threshold can mark every cell
A calibrated arm's axes are never quite parallel, so its Denavit-Hartenberg table can have huge
offsets that cancel. There's no warning, though the threshold is printed, and it exits with 0.

- **Input:** examples/ur5.json with joint 3's axis tilted by 0.1 degrees, which moved the hand by
  less than a millimeter in each of 3,000 random poses. Joints 2 and 3 become:

      { "length": 0, "offset": 243.506816, "twist": 0.1, "angle_offset": 90, "min": -180, "max": 180 },
      { "length": -0.39225, "offset": -243.507187, "angle_offset": -90, "min": -180, "max": 180 },

  Run it with `--step 22.5 --orientation --hold 1=0,2=-60,4=-90,6=0 --brief`.
- **Right:** 124 of the 256 cells, as for the UR5 itself, and as this arm gives with the UR5's
  `--threshold 0.000776549`. README.md says that the default is a thousandth of the arm's reach cubed,
  and this arm reaches less than a meter from its shoulder.
- **Got:** a threshold of 115501, as for a reach of 487 meters. All 256 cells are singular, and the
  picture is solid. With `--step 10 --hold 1=0,6=0`, all 1,679,616 are, where the UR5 has 40,864.
  That follows NOTES.md's recipe for the reach, but no owner would want the answer.

### Bug: fine steps on early joints and coarse ones on later joints take gigabytes
- **Input:** `examples/ur5.json --step 360,0.1,0.1,360,180,360 --threshold 1e-9 --brief`, which is 26
  million cells, none of them singular.
- **Right:** some tens of megabytes, and about a minute on four cores. README.md says that memory goes
  to singular cells, at 60 bytes each, and a megabyte or two each minute. With 0.09375 in place of 0.1
  there are more cells, 29 million, and that takes 15 MB and 74 s.
- **Got:** 1,587 MB and 145 s, with fewer than three cores busy on average. It grows with the grid, since
  0.25 in place of 0.1 takes 259 MB. Under test/huge.sh's `STET_MEMORY=200M`, that one stops with
  "task stopped: Memory" and exit code 101, while the larger grid of 0.234375 finishes.
  It happens with `--orientation` too, and with joints held: `--hold 1=0,6=0 --step 1,0.1,0.1,360,180,1`
  takes 399 MB.

### Tried, with nothing else found
- Random arms of 2 to 8 joints, each described in six other ways, 1,386 comparisons in all: three other
  units, thousands of extra turns in the angles, a link measured backward, and offsets slid along
  parallel axes. The cells, regions and picture always matched at the default threshold.
- Slices of a Puma 560 and a seven-joint KUKA iiwa, looked at beside their known singular poses.
- Options that are repeated, joined to their values or put before the file, and angles written with
  exponents, quotes or extra zeros. A repeated option other than `--hold` takes its last value.
- SIGINT, SIGTERM and SIGHUP during a sweep, a 70 s suspension, a reader that stalls for 70 s, and a
  non-blocking pipe. The signals end it with no `Found` line, and the rest change no byte.
