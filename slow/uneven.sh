#!/bin/sh
# Runs test/uneven.sh on 26 million cells. Start it in an empty folder, with the program in $PROGRAM.
set -eu

sh "$(dirname "$0")/../test/uneven.sh" 0.1 25,920,000
