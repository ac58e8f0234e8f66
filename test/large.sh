#!/bin/sh
# Sweeps a large grid on real threads. The report mustn't depend on the number of tasks.
set -eu

step=${1:-2.5}
cell_count=${2:-857,088}

cp "$(dirname "$0")/../examples/elbow.json" arm.json

"$PROGRAM" arm.json --step "$step" --tasks 1 > alone
grep -q "^Sweeping $cell_count cells" alone
grep -q '^Found .* in 2 regions' alone
for tasks in 3 1000; do
  "$PROGRAM" arm.json --step "$step" --tasks "$tasks" > together
  cmp alone together
done

# With a threshold that marks every cell, each has to be listed once.
"$PROGRAM" arm.json --step 3 --threshold 1 | grep '^    \[' | cut -d ']' -f 1-3 > cells
test "$(wc -l < cells)" -eq $((107 * 52 * 90))
test "$(sort -u cells | wc -l)" -eq $((107 * 52 * 90))
