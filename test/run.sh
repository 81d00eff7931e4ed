#!/bin/sh
# Tests the built program, $PROGRAM, in an empty folder.
set -eu

printf 'date,time,kind,height\n2027-01-31,04:12,high,4.25\n' > tides.csv
printf 'width 10\nheight 1\ntide\n|{time} {height}\n' > plain.bands
"$PROGRAM" plain.bands tides.csv > out
echo '04:12 4.25' | diff - out
