#!/bin/sh
# Starts a sweep that would take half a day. It has to keep going in little memory until stopped.
set -eu

cp "$(dirname "$0")/../examples/elbow.json" arm.json

code=0
STET_MEMORY=200M timeout 4 "$PROGRAM" arm.json --step 0.03 --tasks 2 > out || code=$?
grep -q '^Sweeping 496,047,501,000 cells' out
test "$code" = 124 || { echo "expected it to run until it was stopped, but got $code"; exit 1; }
