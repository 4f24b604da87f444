// These tests run the real main on a simulated machine.
import server/scenarios { CommandResult, run_command, start_command }

const storm: [u8] = embed "../examples/storm.txt"

fn with_tool(scene: fn()) {
  scenarios.run(main, autostart: false, files: [("storm", storm.utf8_lossy())], scene)
}

test "a release is printed as a table" with scenarios {
  with_tool(() => {
    input = "running v1\nreplicas 2\nsurge 2\nat 5 release v2"
    expected = """
       tick   v1   v2  ready  known  floor  total  counted  ceiling
      start  2/2    .      2      2      2      2        2        4  done
          5  2/2    .      2      2      2      2        4        4  release v2, create 2 v2
          6  2/2  0/2      2      2      2      4        4        4
          9  2/2  2/2      4      2      2      4        4        4
         10  2/2  2/2      4      2      2      4        4        4  retire 2 v1
         11  0/2  2/2      2      2      2      4        4        4
         12    .  2/2      2      2      2      2        4        4
         13    .  2/2      2      2      2      2        2        4  done
      """

    expect run_command("", input: input) == CommandResult { stdout: expected + "\n" }
  })
}

test "a run depends on its seed alone" with scenarios {
  with_tool(() => {
    first = run_command("storm")
    expect first.exit_code == 0
    for note in ["h2 is silent", "h2 is back", "rollback to v2"] {
      expect first.stdout.contains(note)
    }

    expect run_command("storm") == first and run_command("storm --seed 1") == first
    expect run_command("storm --seed 2") != first
  })
}

test "a release that stops short says why, and exits with 1" with scenarios {
  with_tool(() => {
    release = "running v1\nreplicas 2\nat 1 release v2\n"
    for (setting, note) in [("version v2 broken", "stalled"), ("patience 2", "out of time")] {
      result = run_command("", input: release + setting)
      expect result.exit_code == 1 and result.stdout.contains("{note}\n       - ")
    }
  })
}

fn refusal(message: Str) -> CommandResult {
  CommandResult { exit_code: 2, stderr: "waves: {message}\n" }
}

test "bad input exits with 2" with scenarios {
  with_tool(() => {
    expect run_command("x") == refusal("\"x\": no such file or folder")
    expect run_command("", input: "surge lots")
      == refusal("line 1: expected a number from 0 to 1,000,000, not 'lots'")
    expect run_command("", input: "running v1\nreplicas 1\nat 3 rollback")
      == refusal("line 3: there's no release to roll back")
    expect run_command("storm --seed x").exit_code == 2
  })
}

test "a repeated part of a version line is refused" with scenarios {
  with_tool(() => {
    input = "running v1\nreplicas 3\nversion v1 startup 10 drain 2 startup 2\n"
    expect run_command("", input: input) == refusal("line 3: 'startup' is given twice")
  })
}

test "a reader that goes away ends the tool with 141" with scenarios {
  with_tool(() => {
    process = start_command("storm")
    process.close_output()
    expect process.wait_for_exit(1m) == 141
  })
}

fn expect_table(input: Str, expected: Str, exit_code: u8) {
  with_tool(() => {
    expect run_command("", input: input) == CommandResult { exit_code, stdout: "{expected}\n" }
  })
}

test "a crash long after two healed cuts is noticed in the usual time" with scenarios {
  input = """
    running v1
    replicas 6
    surge 0
    unavailable 1
    timeout 10
    at 10 cut h3
    at 30 heal h3
    at 100 cut h3
    at 130 heal h3
    at 5000 crash h3
    at 5020 release v2
    """

  expected = """
     tick   v1  v2  ready  known  floor  total  counted  ceiling
    start  6/6   .      6      6      5      6        6        6  done
       10  6/6   .      6      6      5      6        6        6  cut h3
       20  6/6   .      6      4      5      6        6        6  h3 is silent, stalled
           - h3 is silent, with 2 instances counted but not known to be ready
           - can't create 2 more of v1: 6 counted, and the ceiling is 6
       30  6/6   .      6      4      5      6        6        6  heal h3
       31  6/6   .      6      6      5      6        6        6  h3 is back, done
      100  6/6   .      6      6      5      6        6        6  cut h3
      121  6/6   .      6      4      5      6        6        6  h3 is silent, stalled
           - h3 is silent, with 2 instances counted but not known to be ready
           - can't create 2 more of v1: 6 counted, and the ceiling is 6
      130  6/6   .      6      4      5      6        6        6  heal h3
      131  6/6   .      6      6      5      6        6        6  h3 is back, done
     5000  4/4   .      4      6      5      4        6        6  crash h3
     5011  4/4   .      4      4      5      4        6        6  h3 is silent, stalled
           - h3 is silent, with 2 instances counted but not known to be ready
           - can't create 2 more of v1: 6 counted, and the ceiling is 6
     5020  4/4   .      4      4      5      4        6        6  release v2, stalled
           - h3 is silent, with 2 instances counted but not known to be ready
           - can't create 6 more of v2: 6 counted, and the ceiling is 6
           - can't retire 4 old instances: 4 known ready, and the floor is 5
    """

  expect_table(input, expected, exit_code: 1)
}

test "a wait is still doubled 999 ticks after a late report" with scenarios {
  input = """
    running v1
    replicas 2
    surge 0
    hosts 2
    timeout 10
    at 10 cut h2
    at 30 heal h2
    at 1031 cut h2
    """

  expected = """
     tick   v1  ready  known  floor  total  counted  ceiling
    start  2/2      2      2      2      2        2        2  done
       10  2/2      2      2      2      2        2        2  cut h2
       20  2/2      2      1      2      2        2        2  h2 is silent, stalled
           - h2 is silent, with 1 instance counted but not known to be ready
           - can't create 1 more of v1: 2 counted, and the ceiling is 2
       30  2/2      2      1      2      2        2        2  heal h2
       31  2/2      2      2      2      2        2        2  h2 is back, done
     1031  2/2      2      2      2      2        2        2  cut h2
     1052  2/2      2      1      2      2        2        2  h2 is silent, stalled
           - h2 is silent, with 1 instance counted but not known to be ready
           - can't create 1 more of v1: 2 counted, and the ceiling is 2
    """

  expect_table(input, expected, exit_code: 1)
}

test "a wait shrinks 1,000 ticks after a late report, and doubles from there" with scenarios {
  input = """
    running v1
    replicas 2
    surge 0
    hosts 2
    timeout 10
    at 10 cut h2
    at 30 heal h2
    at 500 cut h2
    at 509 heal h2
    at 1032 cut h2
    at 1050 heal h2
    at 1100 cut h2
    """

  expected = """
     tick   v1  ready  known  floor  total  counted  ceiling
    start  2/2      2      2      2      2        2        2  done
       10  2/2      2      2      2      2        2        2  cut h2
       20  2/2      2      1      2      2        2        2  h2 is silent, stalled
           - h2 is silent, with 1 instance counted but not known to be ready
           - can't create 1 more of v1: 2 counted, and the ceiling is 2
       30  2/2      2      1      2      2        2        2  heal h2
       31  2/2      2      2      2      2        2        2  h2 is back, done
      500  2/2      2      2      2      2        2        2  cut h2
      509  2/2      2      2      2      2        2        2  heal h2, done
     1032  2/2      2      2      2      2        2        2  cut h2
     1042  2/2      2      1      2      2        2        2  h2 is silent, stalled
           - h2 is silent, with 1 instance counted but not known to be ready
           - can't create 1 more of v1: 2 counted, and the ceiling is 2
     1050  2/2      2      1      2      2        2        2  heal h2
     1051  2/2      2      2      2      2        2        2  h2 is back, done
     1100  2/2      2      2      2      2        2        2  cut h2
     1121  2/2      2      1      2      2        2        2  h2 is silent, stalled
           - h2 is silent, with 1 instance counted but not known to be ready
           - can't create 1 more of v1: 2 counted, and the ceiling is 2
    """

  expect_table(input, expected, exit_code: 1)
}

test "a late report keeps a wait long, even if the host didn't go silent" with scenarios {
  input = """
    running v1
    replicas 2
    surge 0
    hosts 2
    timeout 10
    at 10 cut h2
    at 30 heal h2
    at 500 cut h2
    at 510 heal h2
    at 1032 cut h2
    """

  expected = """
     tick   v1  ready  known  floor  total  counted  ceiling
    start  2/2      2      2      2      2        2        2  done
       10  2/2      2      2      2      2        2        2  cut h2
       20  2/2      2      1      2      2        2        2  h2 is silent, stalled
           - h2 is silent, with 1 instance counted but not known to be ready
           - can't create 1 more of v1: 2 counted, and the ceiling is 2
       30  2/2      2      1      2      2        2        2  heal h2
       31  2/2      2      2      2      2        2        2  h2 is back, done
      500  2/2      2      2      2      2        2        2  cut h2
      510  2/2      2      2      2      2        2        2  heal h2, done
     1032  2/2      2      2      2      2        2        2  cut h2
     1053  2/2      2      1      2      2        2        2  h2 is silent, stalled
           - h2 is silent, with 1 instance counted but not known to be ready
           - can't create 1 more of v1: 2 counted, and the ceiling is 2
    """

  expect_table(input, expected, exit_code: 1)
}

test "a shrink retires a failed instance and keeps a starting one" with scenarios {
  input = """
    running v1
    replicas 3
    version v1 startup 10
    at 1 fail 1 v1
    at 10 replicas 4
    at 15 replicas 3
    """

  expected = """
     tick   v1  ready  known  floor  total  counted  ceiling
    start  3/3      3      3      3      3        3        4  done
        1  2/3      2      3      3      3        3        4  fail 1 v1
        2  2/3      2      2      3      3        3        4  stalled
           - v1 has 1 instance not ready
       10  2/3      2      2      4      3        4        5  replicas 4, create 1 v1
       11  2/4      2      2      4      4        4        5
       15  2/4      2      2      3      4        4        4  replicas 3, retire 1 v1
       17  2/3      2      2      3      3        4        4
       18  2/3      2      2      3      3        3        4
       21  3/3      3      2      3      3        3        4
       22  3/3      3      3      3      3        3        4  done
    """

  expect_table(input, expected, exit_code: 0)
}

test "a shrink retires a failed instance and keeps an unconfirmed one" with scenarios {
  input = """
    running v1
    replicas 3
    delay 3
    at 1 fail 1 v1
    at 10 replicas 4
    at 11 replicas 3
    """

  expected = """
     tick   v1  ready  known  floor  total  counted  ceiling
    start  3/3      3      3      3      3        3        4  done
        1  2/3      2      3      3      3        3        4  fail 1 v1
        4  2/3      2      2      3      3        3        4  stalled
           - v1 has 1 instance not ready
       10  2/3      2      2      4      3        4        5  replicas 4, create 1 v1
       11  2/3      2      2      3      3        4        4  replicas 3, retire 1 v1
       13  2/4      2      2      3      4        4        4
       15  2/3      2      2      3      3        4        4
       16  3/3      3      2      3      3        4        4
       18  3/3      3      2      3      3        3        4
       19  3/3      3      3      3      3        3        4  done
    """

  expect_table(input, expected, exit_code: 0)
}

test "an instance that's starting again no longer counts as failed" with scenarios {
  input = """
    running v1
    replicas 3
    version v1 startup 10
    at 1 fail 1 v1
    at 10 replicas 4
    at 13 recover v1
    at 15 replicas 3
    """

  expected = """
     tick   v1  ready  known  floor  total  counted  ceiling
    start  3/3      3      3      3      3        3        4  done
        1  2/3      2      3      3      3        3        4  fail 1 v1
        2  2/3      2      2      3      3        3        4  stalled
           - v1 has 1 instance not ready
       10  2/3      2      2      4      3        4        5  replicas 4, create 1 v1
       11  2/4      2      2      4      4        4        5
       13  2/4      2      2      4      4        4        5  recover v1
       15  2/4      2      2      3      4        4        4  replicas 3, retire 1 v1
       17  2/3      2      2      3      3        4        4
       18  2/3      2      2      3      3        3        4
       22  3/3      3      2      3      3        3        4
       23  3/3      3      3      3      3        3        4  done
    """

  expect_table(input, expected, exit_code: 0)
}

test "a repeated part of a release is refused" with scenarios {
  with_tool(() => {
    input = "running v1\nreplicas 3\nat 1 release v2 canary 1 soak 5 canary 2\n"
    expect run_command("", input: input) == refusal("line 3: 'canary' is given twice")
  })
}

test "a soak goes on when the canary's host comes back from silence" with scenarios {
  input = """
    running v1
    replicas 3
    timeout 3
    at 1 release v2 canary 1 soak 10
    at 8 cut h1
    at 20 heal h1
    """

  expected = """
     tick   v1   v2  ready  known  floor  total  counted  ceiling
    start  3/3    .      3      3      3      3        3        4  done
        1  3/3    .      3      3      3      3        4        4  release v2 canary 1 soak 10, create 1 v2
        2  3/3  0/1      3      3      3      4        4        4
        5  3/3  1/1      4      3      3      4        4        4
        6  3/3  1/1      4      3      3      4        4        4  retire 1 v1
        7  2/3  1/1      3      3      3      4        4        4
        8  2/2  1/1      3      3      3      3        4        4  cut h1
       11  2/2  1/1      3      2      3      3        4        4  h1 is silent, stalled
           - v2 is on trial, with 0 of 1 known ready
           - h1 is silent, with 2 instances counted but not known to be ready
       20  2/2  1/1      3      2      3      3        4        4  heal h1
       21  2/2  1/1      3      3      3      3        3        4  h1 is back
       26  2/2  1/1      3      3      3      3        4        4  v2 passed, create 1 v2
       27  2/2  1/2      3      3      3      4        4        4
       30  2/2  2/2      4      3      3      4        4        4
       31  2/2  2/2      4      3      3      4        4        4  retire 1 v1
       32  1/2  2/2      3      3      3      4        4        4
       33  1/1  2/2      3      3      3      3        4        4
       34  1/1  2/2      3      3      3      3        4        4  create 1 v2
       35  1/1  2/3      3      3      3      4        4        4
       38  1/1  3/3      4      3      3      4        4        4
       39  1/1  3/3      4      3      3      4        4        4  retire 1 v1
       40  0/1  3/3      3      3      3      4        4        4
       41    .  3/3      3      3      3      3        4        4
       42    .  3/3      3      3      3      3        3        4  done
    """

  expect_table(input, expected, exit_code: 0)
}

test "a canary that fails in its soak is backed out, and a later rollback has nothing to undo"
    with scenarios {
  input = """
    running v1
    replicas 6
    surge 2
    unavailable 1
    at 1 release v2 soak 30 canary 2
    at 20 fail 1 v2
    at 40 rollback
    """

  expected = """
     tick   v1   v2  ready  known  floor  total  counted  ceiling
    start  6/6    .      6      6      5      6        6        8  done
        1  6/6    .      6      5      5      6        8        8  release v2 soak 30 canary 2, retire 1 v1, create 2 v2
        2  5/6  0/2      5      5      5      8        8        8
        3  5/5  0/2      5      5      5      7        8        8
        4  5/5  0/2      5      5      5      7        7        8
        5  5/5  2/2      7      5      5      7        7        8
        6  5/5  2/2      7      6      5      7        7        8  retire 1 v1
        7  4/5  2/2      6      6      5      7        7        8
        8  4/4  2/2      6      6      5      6        7        8
        9  4/4  2/2      6      6      5      6        6        8
       20  4/4  1/2      5      6      5      6        6        8  fail 1 v2
       21  4/4  1/2      5      5      5      6        8        8  abort v2 (failed), rollback to v1, retire 1 v2, create 2 v1
       22  4/6  1/2      5      5      5      8        8        8
       23  4/6  1/1      5      5      5      7        8        8
       24  4/6  1/1      5      5      5      7        7        8
       25  6/6  1/1      7      5      5      7        7        8
       26  6/6  1/1      7      6      5      7        7        8  retire 1 v2
       27  6/6  0/1      6      6      5      7        7        8
       28  6/6    .      6      6      5      6        7        8
       29  6/6    .      6      6      5      6        6        8  done
       40  6/6    .      6      6      5      6        6        8  nothing to roll back, done
    """

  expect_table(input, expected, exit_code: 4)
}

test "the exit code is 4 just if the run is done and an abort last set the version" with scenarios {
  aborted = "running v1\nreplicas 2\nversion v2 broken\nat 1 release v2 canary 1\n"
  with_tool(() => {
    for (events, exit_code) in [
      ("", 4),
      ("at 50 release v1 canary 1", 4),
      ("at 50 replicas 3", 4),
      ("at 50 release v3", 0),
      ("at 50 release v3\nat 50 rollback\nat 50 rollback", 0),
      ("at 50 fail 1 v1", 1),
      ("at 2 rollback\nat 3 rollback", 2),
    ] {
      expect run_command("", input: aborted + events).exit_code == exit_code
    }
  })
}

test "a canary soaks and passes, and its release finishes before the deadline" with scenarios {
  input = """
    running v1
    replicas 4
    surge 2
    unavailable 1
    at 1 release v2 canary 1 soak 10 deadline 26
    """

  expected = """
     tick   v1   v2  ready  known  floor  total  counted  ceiling
    start  4/4    .      4      4      3      4        4        6  done
        1  4/4    .      4      3      3      4        5        6  release v2 canary 1 soak 10 deadline 26, retire 1 v1, create 1 v2
        2  3/4  0/1      3      3      3      5        5        6
        3  3/3  0/1      3      3      3      4        5        6
        4  3/3  0/1      3      3      3      4        4        6
        5  3/3  1/1      4      3      3      4        4        6
        6  3/3  1/1      4      4      3      4        4        6
       16  3/3  1/1      4      3      3      4        6        6  v2 passed, retire 1 v1, create 2 v2
       17  2/3  1/3      3      3      3      6        6        6
       18  2/2  1/3      3      3      3      5        6        6
       19  2/2  1/3      3      3      3      5        6        6  create 1 v2
       20  2/2  3/4      5      3      3      6        6        6
       21  2/2  3/4      5      3      3      6        6        6  retire 2 v1
       22  0/2  3/4      3      3      3      6        6        6
       23    .  4/4      4      3      3      4        6        6
       24    .  4/4      4      4      3      4        4        6  done
    """

  expect_table(input, expected, exit_code: 0)
}

test "an abort goes back past a release that never finished" with scenarios {
  input = """
    running v1
    replicas 2
    surge 2
    version v3 broken
    version v4 broken
    at 1 release v2
    at 15 release v3
    at 25 release v4 deadline 50
    at 45 rollback
    """

  expected = """
     tick   v1   v2   v3   v4  ready  known  floor  total  counted  ceiling
    start  2/2    .    .    .      2      2      2      2        2        4  done
        1  2/2    .    .    .      2      2      2      2        4        4  release v2, create 2 v2
        2  2/2  0/2    .    .      2      2      2      4        4        4
        5  2/2  2/2    .    .      4      2      2      4        4        4
        6  2/2  2/2    .    .      4      2      2      4        4        4  retire 2 v1
        7  0/2  2/2    .    .      2      2      2      4        4        4
        8    .  2/2    .    .      2      2      2      2        4        4
        9    .  2/2    .    .      2      2      2      2        2        4  done
       15    .  2/2    .    .      2      2      2      2        4        4  release v3, create 2 v3
       16    .  2/2  0/2    .      2      2      2      4        4        4
       20    .  2/2  0/2    .      2      2      2      4        4        4  stalled
           - v3 has 2 instances not ready
           - can't retire 2 old instances: 2 known ready, and the floor is 2
       25    .  2/2  0/2    .      2      2      2      4        4        4  release v4 deadline 50, retire 2 v3
       27    .  2/2    .    .      2      2      2      2        4        4
       28    .  2/2    .    .      2      2      2      2        4        4  create 2 v4
       29    .  2/2    .  0/2      2      2      2      4        4        4
       33    .  2/2    .  0/2      2      2      2      4        4        4  abort v4 (failed), rollback to v2, retire 2 v4
       35    .  2/2    .    .      2      2      2      2        4        4
       36    .  2/2    .    .      2      2      2      2        2        4  done
       45    .  2/2    .    .      2      2      2      2        4        4  rollback to v1, create 2 v1
       46  0/2  2/2    .    .      2      2      2      4        4        4
       49  2/2  2/2    .    .      4      2      2      4        4        4
       50  2/2  2/2    .    .      4      2      2      4        4        4  retire 2 v2
       51  2/2  0/2    .    .      2      2      2      4        4        4
       52  2/2    .    .    .      2      2      2      2        4        4
       53  2/2    .    .    .      2      2      2      2        2        4  done
    """

  expect_table(input, expected, exit_code: 0)
}

test "a stalled run goes on until its deadline aborts the release" with scenarios {
  input = """
    running v1
    replicas 4
    surge 0
    at 1 release v2 canary 2 deadline 30
    """

  expected = """
     tick   v1  v2  ready  known  floor  total  counted  ceiling
    start  4/4   .      4      4      4      4        4        4  done
        1  4/4   .      4      4      4      4        4        4  release v2 canary 2 deadline 30, stalled
           - v2 is on trial, with 0 of 2 known ready
           - surge and unavailable are both 0, which leaves no room for a swap
           - can't create 2 more of v2: 4 counted, and the ceiling is 4
           - can't retire 2 old instances: 4 known ready, and the floor is 4
       31  4/4   .      4      4      4      4        4        4  abort v2 (deadline), rollback to v1, done
    """

  expect_table(input, expected, exit_code: 4)
}

test "a rollback begins a trial afresh, and releasing the wanted version ignores its parts"
    with scenarios {
  input = """
    running v1
    replicas 3
    surge 3
    at 1 release v2 canary 1 soak 12
    at 10 replicas 5
    at 12 release v3 canary 1
    at 13 rollback
    at 16 release v2 deadline 1
    """

  expected = """
     tick   v1   v2   v3  ready  known  floor  total  counted  ceiling
    start  3/3    .    .      3      3      3      3        3        6  done
        1  3/3    .    .      3      3      3      3        4        6  release v2 canary 1 soak 12, create 1 v2
        2  3/3  0/1    .      3      3      3      4        4        6
        5  3/3  1/1    .      4      3      3      4        4        6
        6  3/3  1/1    .      4      3      3      4        4        6  retire 1 v1
        7  2/3  1/1    .      3      3      3      4        4        6
        8  2/2  1/1    .      3      3      3      3        4        6
        9  2/2  1/1    .      3      3      3      3        3        6
       10  2/2  1/1    .      3      3      5      3        3        8  replicas 5
       12  2/2  1/1    .      3      3      5      3        4        8  release v3 canary 1, create 1 v3
       13  2/2  1/1  0/1      3      3      5      4        4        8  rollback to v2, retire 1 v3
       15  2/2  1/1    .      3      3      5      3        4        8
       16  2/2  1/1    .      3      3      5      3        3        8  release v2 deadline 1
       25  2/2  1/1    .      3      3      5      3        7        8  v2 passed, create 4 v2
       26  2/2  1/5    .      3      3      5      7        7        8
       29  2/2  5/5    .      7      3      5      7        7        8
       30  2/2  5/5    .      7      5      5      7        7        8  retire 2 v1
       31  0/2  5/5    .      5      5      5      7        7        8
       32    .  5/5    .      5      5      5      5        7        8
       33    .  5/5    .      5      5      5      5        5        8  done
    """

  expect_table(input, expected, exit_code: 0)
}

test "a release that finishes in the tick of its deadline isn't aborted" with scenarios {
  input = """
    running v1
    replicas 2
    at 1 release v2 canary 1 deadline 13
    """

  expected = """
     tick   v1   v2  ready  known  floor  total  counted  ceiling
    start  2/2    .      2      2      2      2        2        3  done
        1  2/2    .      2      2      2      2        3        3  release v2 canary 1 deadline 13, create 1 v2
        2  2/2  0/1      2      2      2      3        3        3
        5  2/2  1/1      3      2      2      3        3        3
        6  2/2  1/1      3      2      2      3        3        3  v2 passed, retire 1 v1
        7  1/2  1/1      2      2      2      3        3        3
        8  1/1  1/1      2      2      2      2        3        3
        9  1/1  1/1      2      2      2      2        3        3  create 1 v2
       10  1/1  1/2      2      2      2      3        3        3
       13  1/1  2/2      3      2      2      3        3        3
       14  1/1  2/2      3      2      2      3        3        3  retire 1 v1
       15  0/1  2/2      2      2      2      3        3        3
       16    .  2/2      2      2      2      2        3        3
       17    .  2/2      2      2      2      2        2        3  done
    """

  expect_table(input, expected, exit_code: 0)
}

test "closing an unknown host is refused" with scenarios {
  with_tool(() => {
    expect run_command("", input: "running v1\nreplicas 2\nat 1 close h4\n")
      == refusal("line 3: expected a host from h1 to h3, not 'h4'")
  })
}

test "a closed host is emptied, and stays closed through a crash and a restart" with scenarios {
  input = """
    running v1
    replicas 6
    surge 2
    unavailable 2
    at 1 close h2
    at 10 crash h2
    at 12 restart h2
    at 14 replicas 7
    at 25 crash h2
    at 26 restart h2
    at 30 open h2
    """

  expected = """
     tick   v1  ready  known  floor  total  counted  ceiling
    start  6/6      6      6      4      6        6        8  done
        1  6/6      6      4      4      6        8        8  close h2, retire 2 v1, create 2 v1
        2  4/8      4      4      4      8        8        8
        3  4/6      4      4      4      6        8        8
        4  4/6      4      4      4      6        6        8  h2 is empty
        5  6/6      6      4      4      6        6        8
        6  6/6      6      6      4      6        6        8  done
       10  6/6      6      6      4      6        6        8  crash h2
       12  6/6      6      6      4      6        6        8  restart h2
       13  6/6      6      6      4      6        6        8  done
       14  6/6      6      6      5      6        7        9  replicas 7, create 1 v1
       15  6/7      6      6      5      7        7        9
       18  7/7      7      6      5      7        7        9
       19  7/7      7      7      5      7        7        9  done
       25  7/7      7      7      5      7        7        9  crash h2
       26  7/7      7      7      5      7        7        9  restart h2
       27  7/7      7      7      5      7        7        9  done
       30  7/7      7      7      5      7        7        9  open h2, done
    """

  expect_table(input, expected, exit_code: 0)
}

test "a release takes a closed host's instances first" with scenarios {
  input = """
    running v1
    replicas 6
    surge 2
    unavailable 2
    at 1 release v2
    at 1 close h3
    """

  expected = """
     tick   v1   v2  ready  known  floor  total  counted  ceiling
    start  6/6    .      6      6      4      6        6        8  done
        1  6/6    .      6      4      4      6        8        8  release v2, close h3, retire 2 v1, create 2 v2
        2  4/6  0/2      4      4      4      8        8        8
        3  4/4  0/2      4      4      4      6        8        8
        4  4/4  0/2      4      4      4      6        8        8  create 2 v2, h3 is empty
        5  4/4  2/4      6      4      4      8        8        8
        6  4/4  2/4      6      4      4      8        8        8  retire 2 v1
        7  2/4  2/4      4      4      4      8        8        8
        8  2/2  4/4      6      4      4      6        8        8
        9  2/2  4/4      6      4      4      6        8        8  retire 2 v1, create 2 v2
       10  0/2  4/6      4      4      4      8        8        8
       11    .  4/6      4      4      4      6        8        8
       12    .  4/6      4      4      4      6        6        8
       13    .  6/6      6      4      4      6        6        8
       14    .  6/6      6      6      4      6        6        8  done
    """

  expect_table(input, expected, exit_code: 0)
}

test "a closing stalls for lack of room, until the host is opened" with scenarios {
  input = """
    running v1
    replicas 4
    hosts 2
    capacity 3
    unavailable 2
    at 1 close h2
    at 15 open h2
    """

  expected = """
     tick   v1  ready  known  floor  total  counted  ceiling
    start  4/4      4      4      2      4        4        5  done
        1  4/4      4      2      2      4        5        5  close h2, retire 2 v1, create 1 v1
        2  2/5      2      2      2      5        5        5
        3  2/3      2      2      2      3        5        5
        4  2/3      2      2      2      3        3        5  h2 is empty
        5  3/3      3      2      2      3        3        5
        6  3/3      3      3      2      3        3        5  stalled
           - can't create 1 more of v1: every host is closed, full or silent
       15  3/3      3      3      2      3        4        5  open h2, create 1 v1
       16  3/4      3      3      2      4        4        5
       19  4/4      4      3      2      4        4        5
       20  4/4      4      4      2      4        4        5  done
    """

  expect_table(input, expected, exit_code: 0)
}

test "a closing waits for a trial to pass" with scenarios {
  input = """
    running v1
    replicas 4
    hosts 2
    surge 2
    unavailable 2
    at 1 release v2 canary 1 soak 10
    at 3 close h2
    """

  expected = """
     tick   v1   v2  ready  known  floor  total  counted  ceiling
    start  4/4    .      4      4      2      4        4        6  done
        1  4/4    .      4      3      2      4        5        6  release v2 canary 1 soak 10, retire 1 v1, create 1 v2
        2  3/4  0/1      3      3      2      5        5        6
        3  3/3  0/1      3      3      2      4        5        6  close h2
        4  3/3  0/1      3      3      2      4        4        6
        5  3/3  1/1      4      3      2      4        4        6
        6  3/3  1/1      4      4      2      4        4        6
       16  3/3  1/1      4      2      2      4        6        6  v2 passed, retire 2 v1, create 2 v2
       17  1/3  1/3      2      2      2      6        6        6
       18  1/1  1/3      2      2      2      4        6        6
       19  1/1  1/3      2      2      2      4        5        6  create 1 v2, h2 is empty
       20  1/1  3/4      4      2      2      5        5        6
       21  1/1  3/4      4      3      2      5        5        6  retire 1 v1
       22  0/1  3/4      3      3      2      5        5        6
       23    .  4/4      4      3      2      4        5        6
       24    .  4/4      4      4      2      4        4        6  done
    """

  expect_table(input, expected, exit_code: 0)
}

test "a closing waits for a silent host to come back" with scenarios {
  input = """
    running v1
    replicas 6
    surge 2
    at 1 cut h2
    at 20 close h2
    at 30 heal h2
    """

  expected = """
     tick   v1  ready  known  floor  total  counted  ceiling
    start  6/6      6      6      6      6        6        8  done
        1  6/6      6      6      6      6        6        8  cut h2
       12  6/6      6      4      6      6        8        8  h2 is silent, create 2 v1
       13  6/8      6      4      6      8        8        8
       16  8/8      8      4      6      8        8        8
       17  8/8      8      6      6      8        8        8  stalled
           - h2 is silent, with 2 instances counted but not known to be ready
       20  8/8      8      6      6      8        8        8  close h2, stalled
           - h2 is silent, with 2 instances counted but not known to be ready
       30  8/8      8      6      6      8        8        8  heal h2
       31  8/8      8      6      6      8        8        8  h2 is back, retire 2 v1
       32  6/8      6      6      6      8        8        8
       33  6/6      6      6      6      6        8        8
       34  6/6      6      6      6      6        6        8  h2 is empty, done
    """

  expect_table(input, expected, exit_code: 0)
}

test "a host is noted empty once for each closing, by host number" with scenarios {
  input = """
    running v1
    replicas 2
    hosts 4
    at 1 close h4
    at 1 close h3
    at 2 close h3
    at 3 open h1
    at 4 close h1
    at 4 open h1
    at 5 open h4
    at 6 close h4
    """

  expected = """
     tick   v1  ready  known  floor  total  counted  ceiling
    start  2/2      2      2      2      2        2        3  done
        1  2/2      2      2      2      2        2        3  close h4, close h3, h3 is empty, h4 is empty, done
        2  2/2      2      2      2      2        2        3  close h3, done
        3  2/2      2      2      2      2        2        3  open h1, done
        4  2/2      2      2      2      2        2        3  close h1, open h1, done
        5  2/2      2      2      2      2        2        3  open h4, done
        6  2/2      2      2      2      2        2        3  close h4, h4 is empty, done
    """

  expect_table(input, expected, exit_code: 0)
}

test "a closed host's starting instance is retired and replaced at once" with scenarios {
  input = """
    running v1
    replicas 2
    at 1 replicas 3
    at 3 close h3
    """

  expected = """
     tick   v1  ready  known  floor  total  counted  ceiling
    start  2/2      2      2      2      2        2        3  done
        1  2/2      2      2      3      2        3        4  replicas 3, create 1 v1
        2  2/3      2      2      3      3        3        4
        3  2/3      2      2      3      3        4        4  close h3, retire 1 v1, create 1 v1
        4  2/4      2      2      3      4        4        4
        5  2/3      2      2      3      3        4        4
        6  2/3      2      2      3      3        3        4  h3 is empty
        7  3/3      3      2      3      3        3        4
        8  3/3      3      3      3      3        3        4  done
    """

  expect_table(input, expected, exit_code: 0)
}

test "a # inside a name is part of it, and a lone CR ends a comment" with scenarios {
  input = """
    running build#11
    replicas 2 # two\rversion build#12 broken
    at 1 release build#12 canary 1 soak 5 #guarded
    """

  expected = """
     tick  build#11  build#12  ready  known  floor  total  counted  ceiling
    start       2/2         .      2      2      2      2        2        3  done
        1       2/2         .      2      2      2      2        3        3  release build#12 canary 1 soak 5, create 1 build#12
        2       2/2       0/1      2      2      2      3        3        3
        6       2/2       0/1      2      2      2      3        3        3  abort build#12 (failed), rollback to build#11, retire 1 build#12
        8       2/2         .      2      2      2      2        3        3
        9       2/2         .      2      2      2      2        2        3  done
    """

  expect_table(input, expected, exit_code: 4)
}

test "a # inside a number is refused" with scenarios {
  with_tool(() => {
    expect run_command("", input: "running v1\nreplicas 6#six\n")
      == refusal("line 2: expected a number from 0 to 1,000,000, not '6#six'")
  })
}

test "a lone CR counts for line numbers, as LF and CRLF do" with scenarios {
  with_tool(() => {
    expect run_command("", input: "running v1\r\n# c\rreplicas 6#six\n")
      == refusal("line 3: expected a number from 0 to 1,000,000, not '6#six'")
  })
}

test "a silence only pauses a soak, so the release finishes before its deadline" with scenarios {
  input = """
    running v1
    replicas 2
    timeout 3
    at 1 release v2 canary 1 soak 10 deadline 24
    at 7 cut h3
    at 13 heal h3
    """

  expected = """
     tick   v1   v2  ready  known  floor  total  counted  ceiling
    start  2/2    .      2      2      2      2        2        3  done
        1  2/2    .      2      2      2      2        3        3  release v2 canary 1 soak 10 deadline 24, create 1 v2
        2  2/2  0/1      2      2      2      3        3        3
        5  2/2  1/1      3      2      2      3        3        3
        6  2/2  1/1      3      2      2      3        3        3  retire 1 v1
        7  1/2  1/1      2      2      2      3        3        3  cut h3
        8  1/1  1/1      2      2      2      2        3        3
        9  1/1  1/1      2      2      2      2        2        3
       10  1/1  1/1      2      1      2      2        2        3  h3 is silent, stalled
           - v2 is on trial, with 0 of 1 known ready
           - h3 is silent, with 1 instance counted but not known to be ready
       13  1/1  1/1      2      1      2      2        2        3  heal h3
       14  1/1  1/1      2      2      2      2        2        3  h3 is back
       20  1/1  1/1      2      2      2      2        3        3  v2 passed, create 1 v2
       21  1/1  1/2      2      2      2      3        3        3
       24  1/1  2/2      3      2      2      3        3        3
       25  1/1  2/2      3      2      2      3        3        3  retire 1 v1
       26  0/1  2/2      2      2      2      3        3        3
       27    .  2/2      2      2      2      2        3        3
       28    .  2/2      2      2      2      2        2        3  done
    """

  expect_table(input, expected, exit_code: 0)
}

test "a paused soak starts over when an answering host loses its canary" with scenarios {
  input = """
    running v1
    replicas 4
    surge 2
    timeout 3
    at 1 release v2 canary 2 soak 10
    at 8 cut h2
    at 12 crash h3
    at 12 restart h3
    at 20 heal h2
    """

  expected = """
     tick   v1   v2  ready  known  floor  total  counted  ceiling
    start  4/4    .      4      4      4      4        4        6  done
        1  4/4    .      4      4      4      4        6        6  release v2 canary 2 soak 10, create 2 v2
        2  4/4  0/2      4      4      4      6        6        6
        5  4/4  2/2      6      4      4      6        6        6
        6  4/4  2/2      6      4      4      6        6        6  retire 2 v1
        7  2/4  2/2      4      4      4      6        6        6
        8  2/2  2/2      4      4      4      4        6        6  cut h2
        9  2/2  2/2      4      4      4      4        4        6
       11  2/2  2/2      4      2      4      4        4        6  h2 is silent, stalled
           - v2 is on trial, with 1 of 2 known ready
           - h2 is silent, with 2 instances counted but not known to be ready
       12  1/1  1/1      2      2      4      2        4        6  crash h3, restart h3
       13  1/1  1/1      2      0      4      2        3        6  create 1 v2
       14  1/1  1/2      2      0      4      3        3        6
       17  1/1  2/2      3      0      4      3        3        6
       18  1/1  2/2      3      1      4      3        3        6  stalled
           - v2 is on trial, with 1 of 2 known ready
           - h2 is silent, with 2 instances counted but not known to be ready
       20  1/1  2/2      3      1      4      3        3        6  heal h2
       21  1/1  2/2      3      3      4      3        3        6  h2 is back
       31  1/1  2/2      3      3      4      3        5        6  v2 passed, create 2 v2
       32  1/1  2/4      3      3      4      5        5        6
       35  1/1  4/4      5      3      4      5        5        6
       36  1/1  4/4      5      4      4      5        5        6  retire 1 v1
       37  0/1  4/4      4      4      4      5        5        6
       38    .  4/4      4      4      4      4        5        6
       39    .  4/4      4      4      4      4        4        6  done
    """

  expect_table(input, expected, exit_code: 0)
}

test "a stall names the closed host that the floor keeps an instance on" with scenarios {
  input = """
    running v1
    replicas 6
    surge 2
    at 1 fail 1 v1
    at 5 close h2
    """

  expected = """
     tick   v1  ready  known  floor  total  counted  ceiling
    start  6/6      6      6      6      6        6        8  done
        1  5/6      5      6      6      6        6        8  fail 1 v1
        2  5/6      5      5      6      6        6        8  stalled
           - v1 has 1 instance not ready
        5  5/6      5      5      6      6        8        8  close h2, create 2 v1
        6  5/8      5      5      6      8        8        8
        9  7/8      7      5      6      8        8        8
       10  7/8      7      6      6      8        8        8  retire 1 v1
       11  6/8      6      6      6      8        8        8
       12  6/7      6      6      6      7        8        8
       13  6/7      6      6      6      7        7        8  stalled
           - v1 has 1 instance not ready
           - can't move 1 instance off h2: 6 known ready, and the floor is 6
    """

  expect_table(input, expected, exit_code: 1)
}

test "a stall names each closed host by number, on trial or not" with scenarios {
  input = """
    running v1
    replicas 4
    surge 0
    at 1 release v2 canary 1
    at 1 close h3
    at 1 close h1
    at 5 release v3
    """

  expected = """
     tick   v1  v2  v3  ready  known  floor  total  counted  ceiling
    start  4/4   .   .      4      4      4      4        4        4  done
        1  4/4   .   .      4      4      4      4        4        4  release v2 canary 1, close h3, close h1, stalled
           - v2 is on trial, with 0 of 1 known ready
           - surge and unavailable are both 0, which leaves no room for a swap
           - can't create 1 more of v2: 4 counted, and the ceiling is 4
           - can't retire 1 old instance: 4 known ready, and the floor is 4
           - can't move 2 instances off h1: v2 is on trial
           - can't move 1 instance off h3: v2 is on trial
        5  4/4   .   .      4      4      4      4        4        4  release v3, stalled
           - surge and unavailable are both 0, which leaves no room for a swap
           - can't create 4 more of v3: 4 counted, and the ceiling is 4
           - can't retire 4 old instances: 4 known ready, and the floor is 4
           - can't move 2 instances off h1: 4 known ready, and the floor is 4
           - can't move 1 instance off h3: 4 known ready, and the floor is 4
    """

  expect_table(input, expected, exit_code: 1)
}

test "a run that's out of time says how often hosts went silent and came back" with scenarios {
  input = """
    running v1
    replicas 20
    hosts 10
    surge 10
    loss 60%
    version v2 drain 3600
    at 1 release v2
    seed 2
    patience 150
    """

  expected = """
     tick     v1     v2  ready  known  floor  total  counted  ceiling
    start  20/20      .     20     20     20     20       20       30  done
        1  20/20      .     20     20     20     20       30       30  release v2, create 10 v2
        2  20/20    0/3     20     20     20     23       30       30
        3  20/20    0/8     20     20     20     28       30       30
        5  20/20    3/9     23     20     20     29       30       30
        6  20/20    8/9     28     20     20     29       30       30  retire 1 v1
        7  20/20    8/9     28     20     20     29       30       30  retire 5 v1
        8  15/20   9/10     24     20     20     30       30       30  retire 1 v1
        9  15/15   9/10     24     20     20     25       30       30  retire 1 v1
       10  15/15   9/10     24     20     20     25       30       30  retire 1 v1, create 1 v2
       11  13/15  10/11     23     20     20     26       30       30
       12  13/13  10/11     23     20     20     24       30       30  create 1 v2
       13  12/13  10/12     22     20     20     25       30       30  retire 1 v1, create 2 v2
       14  12/12  11/13     23     20     20     25       30       30  create 2 v2
       15  11/12  11/15     22     20     20     27       30       30  create 1 v2
       16  11/11  12/16     23     20     20     27       30       30  retire 1 v1, create 1 v2
       17   9/11  13/18     22     20     20     29       30       30
       18    9/9  15/18     24     20     20     27       30       30  retire 2 v1, create 1 v2
       19    8/9  16/18     24     20     20     27       30       30  retire 1 v1
       20    7/8  18/19     25     20     20     27       30       30  retire 1 v1, create 1 v2
       21    5/7  18/19     23     20     20     26       30       30
       22    5/5  18/19     23     20     20     24       29       30  retire 1 v1
       23    5/5  19/19     24     20     20     24       27       30  retire 1 v1
       24    4/5  19/19     23     20     20     24       26       30  retire 1 v1
       25    4/4  19/19     23     20     20     23       26       30
       26    3/4  19/19     22     20     20     23       26       30
       27    3/3  19/19     22     20     20     22       25       30  retire 1 v1
       28    2/3  19/20     21     20     20     23       25       30
       29    2/2  19/20     21     20     20     22       23       30
       30    1/2  19/20     20     20     20     22       23       30
       31    1/1  20/20     21     20     20     21       23       30
       32    1/1  20/20     21     20     20     21       22       30
       33    1/1  20/20     21     20     20     21       21       30
       35    1/1  20/20     21     20     20     21       21       30  retire 1 v1
       38    0/1  20/20     20     20     20     21       21       30
       39      .  20/20     20     20     20     20       21       30
       41      .  20/20     20     18     20     20       23       30  h7 is silent, create 2 v2
       42      .  20/21     20     18     20     21       22       30
       43      .  20/22     20     20     20     22       22       30  h7 is back, retire 2 v2
       45      .  21/22     21     20     20     22       22       30
       49      .  20/22     20     20     20     22       22       30
      114      .  20/22     20     18     20     22       24       30  h2 is silent, create 2 v2
      115      .  20/23     20     18     20     23       24       30
      116      .  20/24     20     18     20     24       24       30
      118      .  21/24     21     18     20     24       24       30
      119      .  22/24     22     20     20     24       24       30  h2 is back, retire 2 v2
      120      .  21/24     21     20     20     24       24       30
      122      .  20/24     20     20     20     24       24       30
      151      .  20/24     20     20     20     24       24       30  out of time
           - waiting for hosts to confirm 4 orders
           - hosts went silent and came back 2 times, so a longer timeout may help
    """

  expect_table(input, expected, exit_code: 1)
}

test "only silences since the last event are counted, after the lines on closed hosts"
    with scenarios {
  input = """
    running v1
    replicas 3
    timeout 3
    version v2 startup 30
    at 1 cut h1
    at 2 cut h2
    at 5 heal h1
    at 5 heal h2
    at 5 release v2
    at 5 close h3
    patience 5
    """

  expected = """
     tick   v1   v2  ready  known  floor  total  counted  ceiling
    start  3/3    .      3      3      3      3        3        4  done
        1  3/3    .      3      3      3      3        3        4  cut h1
        2  3/3    .      3      3      3      3        3        4  cut h2
        4  3/3    .      3      2      3      3        4        4  h1 is silent, create 1 v1
        5  3/3    .      3      1      3      3        4        4  heal h1, heal h2, release v2, close h3, h2 is silent, retire 1 v1
        6  3/3    .      3      3      3      3        4        4  h1 is back, h2 is back
        7  3/3    .      3      3      3      3        4        4  create 1 v2
        8  3/3  0/1      3      3      3      4        4        4
       10  3/3  0/1      3      3      3      4        4        4  out of time
           - v2 has 1 instance not ready
           - can't create 2 more of v2: 4 counted, and the ceiling is 4
           - can't retire 3 old instances: 3 known ready, and the floor is 3
           - can't move 1 instance off h3: 3 known ready, and the floor is 3
           - hosts went silent and came back 1 time, so a longer timeout may help
    """

  expect_table(input, expected, exit_code: 1)
}
