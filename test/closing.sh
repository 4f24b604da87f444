#!/bin/sh
# Closes 100 of 250 hosts during a release of 5,000 instances over a bad network. Checks every row
# of the table against the ceiling and the floor, and that each host is noted empty once.
set -eu

{
  printf '%s\n' 'running v1' 'replicas 5000' 'surge 250' 'unavailable 100' 'hosts 250' \
    'delay 1..5' 'loss 10%' 'repeats 10%' 'at 1 release v2'
  seq 100 | sed 's/^/at 60 close h/'
} | "$PROGRAM" > out

# The columns are: tick v1 v2 ready known floor total counted ceiling.
awk '
  NR > 1 && ($4 < 4900 || $7 > $8 || $8 > 5250) { print "a limit is broken: " $0; exit 1 }
' out

seq 100 > closed
grep -Eo '[0-9]+ is empty' out | cut -d ' ' -f 1 | sort -n | diff closed -
tail -n 1 out | grep -Eq '^ *[0-9]+ +\. +5000/5000 .*done$'
