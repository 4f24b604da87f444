#!/bin/sh
# Tries a release on 50 of 5,000 instances over a bad network, lets it pass, and then aborts it at
# its deadline. Checks every row of the table against the canary count, the ceiling and the floor.
set -eu

code=0
"$PROGRAM" > out <<END || code=$?
running v1
replicas 5000
surge 250
unavailable 100
hosts 250
delay 1..5
loss 10%
repeats 10%
at 1 release v2 canary 50 soak 30 deadline 120
END

[ "$code" = 4 ] || { echo "expected exit code 4, but got $code"; exit 1; }

# The columns are: tick v1 v2 ready known floor total counted ceiling.
awk '
  NR == 1 { next }
  $4 < 4900 || $7 > $8 || $8 > 5250 { print "a limit is broken: " $0; exit 1 }
  { split($3, v2, "/") }
  !passed && v2[2] > 50 { print "there are too many canaries: " $0; exit 1 }
  /v2 passed/ { passed = 1 }
  END { if (!passed) { print "the trial never passed"; exit 1 } }
' out

grep -q '^ *121 .*abort v2 (deadline), rollback to v1' out
tail -n 1 out | grep -Eq '^ *[0-9]+ +5000/5000 +\. .*done$'
