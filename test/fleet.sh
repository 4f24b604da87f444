# The large fleet that several scripts play their events on. They source this file, which isn't a
# test itself.

replicas=5000 surge=250 unavailable=100

# Runs an awk program on each row of the table in the file out. There, cell("ready") is the row's
# entry under that heading, and fail(why) ends the test.
check_rows() {
  awk '
    function fail(why) { print why ": " $0; exit 1 }
    function cell(heading) {
      if (!(heading in column)) fail("there is no column " heading)
      return $column[heading]
    }
    NR == 1 { for (i = 1; i <= NF; i++) column[$i] = i; next }
  '"$1" out
}

# Takes an exit code and the events, and plays them over a bad network. Saves the table in the file
# out, and checks the exit code, and every row against the ceiling and the floor.
play() {
  expected_code=$1
  shift
  code=0
  printf '%s\n' 'running v1' "replicas $replicas" "surge $surge" "unavailable $unavailable" \
    'hosts 250' 'delay 1..5' 'loss 10%' 'repeats 10%' "$@" | "$PROGRAM" > out || code=$?
  [ "$code" = "$expected_code" ] ||
    { echo "expected exit code $expected_code, but got $code"; exit 1; }

  check_rows '
    cell("ready") < '$((replicas - unavailable))' { fail("too few are ready") }
    cell("total") > cell("counted") { fail("an instance is not counted") }
    cell("counted") > '$((replicas + surge))' { fail("the count is above the ceiling") }
  '
}

# Checks that the run ended done, with every replica ready on this version and none of any other.
expect_done_on() {
  check_rows '
    END {
      if ($NF != "done") fail("the run is not done")
      if (cell("'"$1"'") != "'"$replicas/$replicas"'") fail("the version is not all ready")
      if (cell("total") != '"$replicas"') fail("another version is left")
    }
  '
}
