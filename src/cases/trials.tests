// Whole runs of guarded releases on trial: canaries, soaks and pauses.
import server/scenarios
import ../main { expect_table }

test "a canary soaks and passes, and its release finishes before the deadline" with scenarios {
  input = """
    running v1
    replicas 4
    surge 2
    unavailable 1
    at 1 release v2 canary 1 soak 10 deadline 26
    """

  expected = """
     tick   v1   v2  ready  known  floor  total  counted  ceiling
    start  4/4    .      4      4      3      4        4        6  done
        1  4/4    .      4      3      3      4        5        6  release v2 canary 1 soak 10 deadline 26, retire 1 v1, create 1 v2
        2  3/4  0/1      3      3      3      5        5        6
        3  3/3  0/1      3      3      3      4        5        6
        4  3/3  0/1      3      3      3      4        4        6
        5  3/3  1/1      4      3      3      4        4        6
        6  3/3  1/1      4      4      3      4        4        6
       16  3/3  1/1      4      3      3      4        6        6  v2 passed, retire 1 v1, create 2 v2
       17  2/3  1/3      3      3      3      6        6        6
       18  2/2  1/3      3      3      3      5        6        6
       19  2/2  1/3      3      3      3      5        6        6  create 1 v2
       20  2/2  3/4      5      3      3      6        6        6
       21  2/2  3/4      5      3      3      6        6        6  retire 2 v1
       22  0/2  3/4      3      3      3      6        6        6
       23    .  4/4      4      3      3      4        6        6
       24    .  4/4      4      4      3      4        4        6  done
    """

  expect_table(input, expected, exit_code: 0)
}

test "a rollback begins a trial afresh, and releasing the wanted version ignores its parts"
    with scenarios {
  input = """
    running v1
    replicas 3
    surge 3
    at 1 release v2 canary 1 soak 12
    at 10 replicas 5
    at 12 release v3 canary 1
    at 13 rollback
    at 16 release v2 deadline 1
    """

  expected = """
     tick   v1   v2   v3  ready  known  floor  total  counted  ceiling
    start  3/3    .    .      3      3      3      3        3        6  done
        1  3/3    .    .      3      3      3      3        4        6  release v2 canary 1 soak 12, create 1 v2
        2  3/3  0/1    .      3      3      3      4        4        6
        5  3/3  1/1    .      4      3      3      4        4        6
        6  3/3  1/1    .      4      3      3      4        4        6  retire 1 v1
        7  2/3  1/1    .      3      3      3      4        4        6
        8  2/2  1/1    .      3      3      3      3        4        6
        9  2/2  1/1    .      3      3      3      3        3        6
       10  2/2  1/1    .      3      3      5      3        3        8  replicas 5
       12  2/2  1/1    .      3      3      5      3        4        8  release v3 canary 1, create 1 v3
       13  2/2  1/1  0/1      3      3      5      4        4        8  rollback to v2, retire 1 v3
       15  2/2  1/1    .      3      3      5      3        4        8
       16  2/2  1/1    .      3      3      5      3        3        8  release v2 deadline 1
       25  2/2  1/1    .      3      3      5      3        7        8  v2 passed, create 4 v2
       26  2/2  1/5    .      3      3      5      7        7        8
       29  2/2  5/5    .      7      3      5      7        7        8
       30  2/2  5/5    .      7      5      5      7        7        8  retire 2 v1
       31  0/2  5/5    .      5      5      5      7        7        8
       32    .  5/5    .      5      5      5      5        7        8
       33    .  5/5    .      5      5      5      5        5        8  done
    """

  expect_table(input, expected, exit_code: 0)
}

test "a soak goes on when the canary's host comes back from silence" with scenarios {
  input = """
    running v1
    replicas 3
    timeout 3
    at 1 release v2 canary 1 soak 10
    at 8 cut h1
    at 20 heal h1
    """

  expected = """
     tick   v1   v2  ready  known  floor  total  counted  ceiling
    start  3/3    .      3      3      3      3        3        4  done
        1  3/3    .      3      3      3      3        4        4  release v2 canary 1 soak 10, create 1 v2
        2  3/3  0/1      3      3      3      4        4        4
        5  3/3  1/1      4      3      3      4        4        4
        6  3/3  1/1      4      3      3      4        4        4  retire 1 v1
        7  2/3  1/1      3      3      3      4        4        4
        8  2/2  1/1      3      3      3      3        4        4  cut h1
       11  2/2  1/1      3      2      3      3        4        4  h1 is silent, stalled
           - v2 is on trial, with 0 of 1 known ready
           - h1 is silent, with 2 instances counted but not known to be ready
       20  2/2  1/1      3      2      3      3        4        4  heal h1
       21  2/2  1/1      3      3      3      3        3        4  h1 is back
       26  2/2  1/1      3      3      3      3        4        4  v2 passed, create 1 v2
       27  2/2  1/2      3      3      3      4        4        4
       30  2/2  2/2      4      3      3      4        4        4
       31  2/2  2/2      4      3      3      4        4        4  retire 1 v1
       32  1/2  2/2      3      3      3      4        4        4
       33  1/1  2/2      3      3      3      3        4        4
       34  1/1  2/2      3      3      3      3        4        4  create 1 v2
       35  1/1  2/3      3      3      3      4        4        4
       38  1/1  3/3      4      3      3      4        4        4
       39  1/1  3/3      4      3      3      4        4        4  retire 1 v1
       40  0/1  3/3      3      3      3      4        4        4
       41    .  3/3      3      3      3      3        4        4
       42    .  3/3      3      3      3      3        3        4  done
    """

  expect_table(input, expected, exit_code: 0)
}

test "a silence only pauses a soak, so the release finishes before its deadline" with scenarios {
  input = """
    running v1
    replicas 2
    timeout 3
    at 1 release v2 canary 1 soak 10 deadline 24
    at 7 cut h3
    at 13 heal h3
    """

  expected = """
     tick   v1   v2  ready  known  floor  total  counted  ceiling
    start  2/2    .      2      2      2      2        2        3  done
        1  2/2    .      2      2      2      2        3        3  release v2 canary 1 soak 10 deadline 24, create 1 v2
        2  2/2  0/1      2      2      2      3        3        3
        5  2/2  1/1      3      2      2      3        3        3
        6  2/2  1/1      3      2      2      3        3        3  retire 1 v1
        7  1/2  1/1      2      2      2      3        3        3  cut h3
        8  1/1  1/1      2      2      2      2        3        3
        9  1/1  1/1      2      2      2      2        2        3
       10  1/1  1/1      2      1      2      2        2        3  h3 is silent, stalled
           - v2 is on trial, with 0 of 1 known ready
           - h3 is silent, with 1 instance counted but not known to be ready
       13  1/1  1/1      2      1      2      2        2        3  heal h3
       14  1/1  1/1      2      2      2      2        2        3  h3 is back
       20  1/1  1/1      2      2      2      2        3        3  v2 passed, create 1 v2
       21  1/1  1/2      2      2      2      3        3        3
       24  1/1  2/2      3      2      2      3        3        3
       25  1/1  2/2      3      2      2      3        3        3  retire 1 v1
       26  0/1  2/2      2      2      2      3        3        3
       27    .  2/2      2      2      2      2        3        3
       28    .  2/2      2      2      2      2        2        3  done
    """

  expect_table(input, expected, exit_code: 0)
}

test "a paused soak starts over when an answering host loses its canary" with scenarios {
  input = """
    running v1
    replicas 4
    surge 2
    timeout 3
    at 1 release v2 canary 2 soak 10
    at 8 cut h2
    at 12 crash h3
    at 12 restart h3
    at 20 heal h2
    """

  expected = """
     tick   v1   v2  ready  known  floor  total  counted  ceiling
    start  4/4    .      4      4      4      4        4        6  done
        1  4/4    .      4      4      4      4        6        6  release v2 canary 2 soak 10, create 2 v2
        2  4/4  0/2      4      4      4      6        6        6
        5  4/4  2/2      6      4      4      6        6        6
        6  4/4  2/2      6      4      4      6        6        6  retire 2 v1
        7  2/4  2/2      4      4      4      6        6        6
        8  2/2  2/2      4      4      4      4        6        6  cut h2
        9  2/2  2/2      4      4      4      4        4        6
       11  2/2  2/2      4      2      4      4        4        6  h2 is silent, stalled
           - v2 is on trial, with 1 of 2 known ready
           - h2 is silent, with 2 instances counted but not known to be ready
       12  1/1  1/1      2      2      4      2        4        6  crash h3, restart h3
       13  1/1  1/1      2      0      4      2        3        6  create 1 v2
       14  1/1  1/2      2      0      4      3        3        6
       17  1/1  2/2      3      0      4      3        3        6
       18  1/1  2/2      3      1      4      3        3        6  stalled
           - v2 is on trial, with 1 of 2 known ready
           - h2 is silent, with 2 instances counted but not known to be ready
       20  1/1  2/2      3      1      4      3        3        6  heal h2
       21  1/1  2/2      3      3      4      3        3        6  h2 is back
       31  1/1  2/2      3      3      4      3        5        6  v2 passed, create 2 v2
       32  1/1  2/4      3      3      4      5        5        6
       35  1/1  4/4      5      3      4      5        5        6
       36  1/1  4/4      5      4      4      5        5        6  retire 1 v1
       37  0/1  4/4      4      4      4      5        5        6
       38    .  4/4      4      4      4      4        5        6
       39    .  4/4      4      4      4      4        4        6  done
    """

  expect_table(input, expected, exit_code: 0)
}
