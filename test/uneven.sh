#!/bin/sh
# Sweeps a UR5 with fine steps on early joints and coarse ones on later joints, in little memory.
set -eu

step=${1:-0.25}
cell_count=${2:-4,147,200}

cp "$(dirname "$0")/../examples/ur5.json" arm.json

export STET_MEMORY=50M
"$PROGRAM" arm.json --step "360,$step,$step,360,180,360" --threshold 1e-9 --brief --tasks 4 > out
grep -q "^Sweeping $cell_count cells" out
grep -q '^Found no singular cells' out

# With eight joints, each of these cells has 128 corners that no cell before it has.
joint='{"length": 1, "twist": 90, "min": 10, "max": 80}'
echo "{\"joints\": [$joint, $joint, $joint, $joint, $joint, $joint, $joint, $joint]}" > eight.json
for steps in 0.001,90,90,90,90,90,90,90 90,90,90,90,90,90,90,0.001; do
  "$PROGRAM" eight.json --step "$steps" --brief --tasks 4 > out
  grep -q '^Found no singular cells' out
done
