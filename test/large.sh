#!/bin/sh
# Releases two overlapping versions to the large fleet.
set -eu
. "$(dirname "$0")/fleet.sh"

play 0 'at 1 release v2' 'at 60 release v3'
check_rows '
  cell("v1") != "." && cell("v2") != "." && cell("v3") != "." { overlapped = 1 }
  END { if (!overlapped) fail("the three versions never overlapped") }
'
expect_done_on v3
