#!/bin/sh
# Runs test/large.sh on 13 million cells. Start it in an empty folder, with the program in $PROGRAM.
set -eu

sh "$(dirname "$0")/../test/large.sh" 1 13,392,000
