#!/bin/sh
# Tests the output and exit codes of the built program, $PROGRAM. It runs in an empty folder.
set -eu

"$PROGRAM" --help | grep -q -- '--max-gap'

code=0
"$PROGRAM" day.csv --road road.csv --setups setups.csv 2> err || code=$?
test "$code" = 2
grep -q 'road.csv: no such file or folder' err
