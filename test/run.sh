#!/bin/sh
# Runs the built program, $PROGRAM, on the examples.
set -eu
examples=$(dirname "$0")/../examples

# README.md's first booklet.
"$PROGRAM" "$examples/first.bands" "$examples/first.csv" > first
sed 's/ *$//' first > trimmed
diff trimmed - <<'END'
Tides....................30 to 31 January
Jan         max 4.9 | Jan (cont.) max 4.9
Sat 30 04:05  4.2   | Sun 31 05:00  4.9
       10:30 -0.1*  |        11:20  0.3
       16:45  4.4   |
* Below chart datum.
                                   Page 1
END

"$PROGRAM" "$examples/pocket.bands" "$examples/skerry.csv" --set "harbor=Skerry Haven" > pocket
[ "$(wc -l < pocket)" -eq 160 ]
grep -qF 'Skerry Haven                               19 January to 5 February 2027' pocket
grep -qF '* Below chart datum on 3 Feb, 4 Feb, 5 Feb.' pocket
[ "$(grep -o '[HL]W ..:..' pocket | wc -l)" -eq "$(grep -c ^2027 "$examples/skerry.csv")" ]

# This sheet has one column, so its times can be compared in order. Some days have six tides.
"$PROGRAM" "$examples/noticeboard.bands" "$examples/withy.csv" > sheet
sed -n 's/^2027-..-..,\(..\):\(..\),.*/\1\2/p' "$examples/withy.csv" > expected
grep -o '[HL] [0-9]\{4\}' sheet | cut -c3- | diff expected -

# The order of the rows makes no difference.
{ head -n 1 "$examples/withy.csv"; tail -n +2 "$examples/withy.csv" | sort -r; } > reversed.csv
"$PROGRAM" "$examples/noticeboard.bands" reversed.csv | diff sheet -

# Without the harbor's name, the layout is refused and nothing is printed.
code=0
"$PROGRAM" "$examples/pocket.bands" "$examples/skerry.csv" > out 2> err || code=$?
[ "$code" -eq 1 ]
[ ! -s out ]
grep -qF 'pocket.bands:12: nothing is named `harbor`' err

# README.md's harbor. Its first tide comes from the spare day, and no empty cell is listed.
"$PROGRAM" "$examples/card.bands" "$examples/port.csv" --harbor "$examples/quay.harbor" \
  --from 2027-07-18 --to 2027-07-19 > card
sed 's/ *$//' card > trimmed
diff trimmed - <<'END'
Times are BST                        Moon: full
Sunday 18 July         | Monday 19 July
00:47 high  3.91       | 01:37 high  4.08
06:05 low   0.50       | 06:55 low   0.30
13:12 high  4.00       | 14:02 high  4.17
18:30 low   0.40       | 19:20 low   0.20
END

# README.md's ranges. They go by the harbor's heights, and no spare day's tide is a neighbor.
"$PROGRAM" "$examples/ranges.bands" "$examples/port.csv" --harbor "$examples/quay.harbor" \
  --from 2027-07-18 --to 2027-07-19 > ranges
sed 's/ *$//' ranges > trimmed
diff trimmed - <<'END'
Day Time  Height  Range  Next
Sun 00:47   3.91         06:05
    06:05   0.50  -3.41  13:12
    13:12   4.00   3.50  18:30
    18:30   0.40  -3.60  01:37
Mon 01:37   4.08   3.68  06:55
    06:55   0.30  -3.78  14:02
    14:02   4.17   3.87  19:20
    19:20   0.20  -3.97  -
----------------------------------
Greatest rise 3.87
END
