#!/bin/sh
# Closes 100 of the large fleet's hosts during a release, and checks that each is noted empty once.
set -eu
. "$(dirname "$0")/fleet.sh"

seq 100 > closed
play 0 'at 1 release v2' "$(sed 's/^/at 60 close h/' closed)"
grep -Eo '[0-9]+ is empty' out | cut -d ' ' -f 1 | sort -n | diff closed -
expect_done_on v2
