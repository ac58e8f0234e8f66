#!/bin/sh
# Maps a UR5 on real threads, whole and with joints held.
set -eu

cp "$(dirname "$0")/../examples/ur5.json" arm.json

# All 15 * 15 * 15 cells in which joint 5 passes 0 have to be marked.
"$PROGRAM" arm.json --step 360,25,25,25,25,360 --orientation > whole
test "$(grep -cF '[  -5,   20] [-180,  180]  ' whole)" -eq 3375

# The first and last angles never change the determinant, so holding them finds the same cells.
cells() { grep '^    \[' "$1" | sed -E 's/^ *\[[^]]*\] //; s/ \[[^]]*\]  /  /'; }
"$PROGRAM" arm.json --step 25 --orientation --hold 1=17.5,6=-3 > held
cells whole > whole_cells
cells held | cmp - whole_cells

"$PROGRAM" arm.json --step 12 --orientation --hold 1=0,6=0 --tasks 1 > alone
grep -q '^Sweeping 810,000 cells' alone
"$PROGRAM" arm.json --step 12 --orientation --hold 1=0,6=0 --tasks 3 | cmp - alone

# With only the threshold marking cells, there are 3 large regions and 24 specks.
"$PROGRAM" arm.json --step 10 --hold 1=0,6=0 > all
"$PROGRAM" arm.json --step 10 --hold 1=0,6=0 --min-cells 1000 > large
{
  sed '/^Found 40,864 singular cells in 27 regions\.$/q' all
  echo 'Left out 24 regions with fewer than 1,000 cells.'
  echo
  sed -n '/^Region 1:/,/^Region 4:/p' all | sed '$d'

  # Here each speck shares its blocks with another region, so the picture stays the same.
  sed -n '/(up) against/,$p' all
} | cmp - large
