#!/bin/sh
# Tests the built program, $PROGRAM, in an empty folder.
set -eu

printf 'date,time,kind,height\n2027-01-31,04:12,high,4.25\n' > tides.csv
"$PROGRAM" tides.csv > out
echo '2027-01-31 04:12 high' | diff - out
