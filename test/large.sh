#!/bin/sh
# Sweeps a large grid on real threads. The report mustn't depend on the number of tasks.
set -eu

step=${1:-2.5}
cell_count=${2:-857,088}

cat > arm.json <<'END'
{"joints": [
  {"length": 0, "offset": 0.67, "twist": 90, "min": -160, "max": 160},
  {"length": 0.43, "min": -45, "max": 110},
  {"length": 0.35, "min": -135, "max": 135}
]}
END

"$PROGRAM" arm.json --step "$step" --tasks 1 > alone
grep -q "^Sweeping $cell_count cells" alone
grep -q '^Found .* in 2 regions' alone
for tasks in 3 1000; do
  "$PROGRAM" arm.json --step "$step" --tasks "$tasks" > together
  cmp alone together
done

# With a threshold that marks every cell, each has to be listed once.
"$PROGRAM" arm.json --step 3 --threshold 1 | grep '^    \[' | cut -d ']' -f 1-3 > cells
test "$(wc -l < cells)" -eq $((107 * 52 * 90))
test "$(sort -u cells | wc -l)" -eq $((107 * 52 * 90))
