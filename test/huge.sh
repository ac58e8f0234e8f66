#!/bin/sh
# Starts a sweep that would take half a day. It has to keep going in little memory until stopped.
set -eu

cat > arm.json <<'END'
{"joints": [
  {"length": 0, "offset": 0.67, "twist": 90, "min": -160, "max": 160},
  {"length": 0.43, "min": -45, "max": 110},
  {"length": 0.35, "min": -135, "max": 135}
]}
END

code=0
STET_MEMORY=200M timeout 4 "$PROGRAM" arm.json --step 0.03 --tasks 2 > out || code=$?
grep -q '^Sweeping 496,047,501,000 cells' out
test "$code" = 124 || { echo "expected it to run until it was stopped, but got $code"; exit 1; }
