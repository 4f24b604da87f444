// Whole runs of guarded releases that fail or meet their deadline.
import server/scenarios
import ../main { expect_table }

test "a canary that fails in its soak is backed out, and a later rollback has nothing to undo"
    with scenarios {
  input = """
    running v1
    replicas 6
    surge 2
    unavailable 1
    at 1 release v2 soak 30 canary 2
    at 20 fail 1 v2
    at 40 rollback
    """

  expected = """
     tick   v1   v2  ready  known  floor  total  counted  ceiling
    start  6/6    .      6      6      5      6        6        8  done
        1  6/6    .      6      5      5      6        8        8  release v2 soak 30 canary 2, retire 1 v1, create 2 v2
        2  5/6  0/2      5      5      5      8        8        8
        3  5/5  0/2      5      5      5      7        8        8
        4  5/5  0/2      5      5      5      7        7        8
        5  5/5  2/2      7      5      5      7        7        8
        6  5/5  2/2      7      6      5      7        7        8  retire 1 v1
        7  4/5  2/2      6      6      5      7        7        8
        8  4/4  2/2      6      6      5      6        7        8
        9  4/4  2/2      6      6      5      6        6        8
       20  4/4  1/2      5      6      5      6        6        8  fail 1 v2
       21  4/4  1/2      5      5      5      6        8        8  abort v2 (failed), rollback to v1, retire 1 v2, create 2 v1
       22  4/6  1/2      5      5      5      8        8        8
       23  4/6  1/1      5      5      5      7        8        8
       24  4/6  1/1      5      5      5      7        7        8
       25  6/6  1/1      7      5      5      7        7        8
       26  6/6  1/1      7      6      5      7        7        8  retire 1 v2
       27  6/6  0/1      6      6      5      7        7        8
       28  6/6    .      6      6      5      6        7        8
       29  6/6    .      6      6      5      6        6        8  done
       40  6/6    .      6      6      5      6        6        8  nothing to roll back, done
    """

  expect_table(input, expected, exit_code: 4)
}

test "an abort goes back past a release that never finished" with scenarios {
  input = """
    running v1
    replicas 2
    surge 2
    version v3 broken
    version v4 broken
    at 1 release v2
    at 15 release v3
    at 25 release v4 deadline 50
    at 45 rollback
    """

  expected = """
     tick   v1   v2   v3   v4  ready  known  floor  total  counted  ceiling
    start  2/2    .    .    .      2      2      2      2        2        4  done
        1  2/2    .    .    .      2      2      2      2        4        4  release v2, create 2 v2
        2  2/2  0/2    .    .      2      2      2      4        4        4
        5  2/2  2/2    .    .      4      2      2      4        4        4
        6  2/2  2/2    .    .      4      2      2      4        4        4  retire 2 v1
        7  0/2  2/2    .    .      2      2      2      4        4        4
        8    .  2/2    .    .      2      2      2      2        4        4
        9    .  2/2    .    .      2      2      2      2        2        4  done
       15    .  2/2    .    .      2      2      2      2        4        4  release v3, create 2 v3
       16    .  2/2  0/2    .      2      2      2      4        4        4
       20    .  2/2  0/2    .      2      2      2      4        4        4  stalled
           - v3 has 2 instances not ready
           - can't retire 2 old instances: 2 known ready, and the floor is 2
       25    .  2/2  0/2    .      2      2      2      4        4        4  release v4 deadline 50, retire 2 v3
       27    .  2/2    .    .      2      2      2      2        4        4
       28    .  2/2    .    .      2      2      2      2        4        4  create 2 v4
       29    .  2/2    .  0/2      2      2      2      4        4        4
       33    .  2/2    .  0/2      2      2      2      4        4        4  abort v4 (failed), rollback to v2, retire 2 v4
       35    .  2/2    .    .      2      2      2      2        4        4
       36    .  2/2    .    .      2      2      2      2        2        4  done
       45    .  2/2    .    .      2      2      2      2        4        4  rollback to v1, create 2 v1
       46  0/2  2/2    .    .      2      2      2      4        4        4
       49  2/2  2/2    .    .      4      2      2      4        4        4
       50  2/2  2/2    .    .      4      2      2      4        4        4  retire 2 v2
       51  2/2  0/2    .    .      2      2      2      4        4        4
       52  2/2    .    .    .      2      2      2      2        4        4
       53  2/2    .    .    .      2      2      2      2        2        4  done
    """

  expect_table(input, expected, exit_code: 0)
}

test "a stalled run goes on until its deadline aborts the release" with scenarios {
  input = """
    running v1
    replicas 4
    surge 0
    at 1 release v2 canary 2 deadline 30
    """

  expected = """
     tick   v1  v2  ready  known  floor  total  counted  ceiling
    start  4/4   .      4      4      4      4        4        4  done
        1  4/4   .      4      4      4      4        4        4  release v2 canary 2 deadline 30, stalled
           - v2 is on trial, with 0 of 2 known ready
           - surge and unavailable are both 0, which leaves no room for a swap
           - can't create 2 more of v2: 4 counted, and the ceiling is 4
           - can't retire 2 old instances: 4 known ready, and the floor is 4
       31  4/4   .      4      4      4      4        4        4  abort v2 (deadline), rollback to v1, done
    """

  expect_table(input, expected, exit_code: 4)
}

test "a release that finishes in the tick of its deadline isn't aborted" with scenarios {
  input = """
    running v1
    replicas 2
    at 1 release v2 canary 1 deadline 13
    """

  expected = """
     tick   v1   v2  ready  known  floor  total  counted  ceiling
    start  2/2    .      2      2      2      2        2        3  done
        1  2/2    .      2      2      2      2        3        3  release v2 canary 1 deadline 13, create 1 v2
        2  2/2  0/1      2      2      2      3        3        3
        5  2/2  1/1      3      2      2      3        3        3
        6  2/2  1/1      3      2      2      3        3        3  v2 passed, retire 1 v1
        7  1/2  1/1      2      2      2      3        3        3
        8  1/1  1/1      2      2      2      2        3        3
        9  1/1  1/1      2      2      2      2        3        3  create 1 v2
       10  1/1  1/2      2      2      2      3        3        3
       13  1/1  2/2      3      2      2      3        3        3
       14  1/1  2/2      3      2      2      3        3        3  retire 1 v1
       15  0/1  2/2      2      2      2      3        3        3
       16    .  2/2      2      2      2      2        3        3
       17    .  2/2      2      2      2      2        2        3  done
    """

  expect_table(input, expected, exit_code: 0)
}

test "a trial that passes in the tick of its deadline is noted, and then aborted" with scenarios {
  input = """
    running v1
    replicas 2
    at 1 release v2 canary 1 deadline 5
    """

  expected = """
     tick   v1   v2  ready  known  floor  total  counted  ceiling
    start  2/2    .      2      2      2      2        2        3  done
        1  2/2    .      2      2      2      2        3        3  release v2 canary 1 deadline 5, create 1 v2
        2  2/2  0/1      2      2      2      3        3        3
        5  2/2  1/1      3      2      2      3        3        3
        6  2/2  1/1      3      2      2      3        3        3  v2 passed, abort v2 (deadline), rollback to v1, retire 1 v2
        7  2/2  0/1      2      2      2      3        3        3
        8  2/2    .      2      2      2      2        3        3
        9  2/2    .      2      2      2      2        2        3  done
    """

  expect_table(input, expected, exit_code: 4)
}

test "a release can't finish while replicas is 0, so its deadline outlasts the run" with scenarios {
  input = """
    running v1
    replicas 2
    patience 20
    at 1 release v2 canary 1 deadline 500
    at 8 replicas 0
    """

  expected = """
     tick   v1   v2  ready  known  floor  total  counted  ceiling
    start  2/2    .      2      2      2      2        2        3  done
        1  2/2    .      2      2      2      2        3        3  release v2 canary 1 deadline 500, create 1 v2
        2  2/2  0/1      2      2      2      3        3        3
        5  2/2  1/1      3      2      2      3        3        3
        6  2/2  1/1      3      2      2      3        3        3  v2 passed, retire 1 v1
        7  1/2  1/1      2      2      2      3        3        3
        8  1/1  1/1      2      0      0      2        3        1  replicas 0, retire 1 v1, retire 1 v2
        9  0/1  0/1      0      0      0      2        2        1
       10    .    .      0      0      0      0        2        1
       11    .    .      0      0      0      0        0        1  done
       28    .    .      0      0      0      0        0        1  out of time
           - v2 can't finish while replicas is 0
    """

  expect_table(input, expected, exit_code: 1)
}
