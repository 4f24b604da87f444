#!/bin/sh
# Releases two overlapping versions to 5,000 instances over a bad network, and checks every row of
# the table against the ceiling and the floor.
set -eu

"$PROGRAM" > out <<END
running v1
replicas 5000
surge 250
unavailable 100
hosts 250
delay 1..5
loss 10%
repeats 10%
at 1 release v2
at 60 release v3
END

# The columns are: tick v1 v2 v3 ready known floor total counted ceiling.
awk '
  NR == 1 { next }
  $5 < 4900 || $8 > $9 || $9 > 5250 { print "a limit is broken: " $0; exit 1 }
  $2 != "." && $3 != "." && $4 != "." { overlapped = 1 }
  END { if (!overlapped) { print "the three versions never overlapped"; exit 1 } }
' out

tail -n 1 out | grep -Eq '^ *[0-9]+ +\. +\. +5000/5000 .*done$'
