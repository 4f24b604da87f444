#!/bin/sh
# Tries a release on 50 instances of the large fleet, lets it pass, and then aborts it at its
# deadline. Checks every row of the trial against the canary count.
set -eu
. "$(dirname "$0")/fleet.sh"

play 4 'at 1 release v2 canary 50 soak 30 deadline 120'
check_rows '
  { split(cell("v2"), v2, "/") }
  !passed && v2[2] > 50 { fail("there are too many canaries") }
  /v2 passed/ { passed = 1 }
  END { if (!passed) fail("the trial never passed") }
'
grep -q '^ *121 .*abort v2 (deadline), rollback to v1' out
expect_done_on v1
