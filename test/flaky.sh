#!/bin/sh
# Releases on networks so lossy that hosts keep going silent and coming back. Each has to finish,
# and without replacing its instances many times over.
set -eu

# Takes the count of replicas, and the scenario's other lines.
expect_done() {
  replicas=$1
  shift
  printf '%s\n' 'running v1' "replicas $replicas" 'at 1 release v2' "$@" | "$PROGRAM" > out ||
    { echo "$*: the release didn't finish"; exit 1; }
  tail -n 1 out | grep -Eq "^ *[0-9]+ +\. +$replicas/$replicas .*done\$"

  created=$(grep -Eo 'create [0-9]+' out | awk '{ sum += $2 } END { print sum }')
  [ "$created" -le $((3 * replicas)) ] || { echo "$*: $created creations"; exit 1; }
}

expect_done 100 'surge 25' 'hosts 50' 'loss 80%'
expect_done 100 'surge 25' 'hosts 50' 'loss 80%' 'timeout 0' 'delay 1..20'
expect_done 100 'surge 25' 'hosts 50' 'loss 99%'

# With one extra and none unavailable, nothing is retired unless every host is heard from at once.
expect_done 200 'surge 1' 'hosts 200' 'loss 80%'
