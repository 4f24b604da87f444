// Whole runs in which `replicas` changes.
import server/scenarios
import ../main { expect_table }

test "a shrink retires a failed instance and keeps a starting one" with scenarios {
  input = """
    running v1
    replicas 3
    version v1 startup 10
    at 1 fail 1 v1
    at 10 replicas 4
    at 15 replicas 3
    """

  expected = """
     tick   v1  ready  known  floor  total  counted  ceiling
    start  3/3      3      3      3      3        3        4  done
        1  2/3      2      3      3      3        3        4  fail 1 v1
        2  2/3      2      2      3      3        3        4  stalled
           - v1 has 1 instance not ready
       10  2/3      2      2      4      3        4        5  replicas 4, create 1 v1
       11  2/4      2      2      4      4        4        5
       15  2/4      2      2      3      4        4        4  replicas 3, retire 1 v1
       17  2/3      2      2      3      3        4        4
       18  2/3      2      2      3      3        3        4
       21  3/3      3      2      3      3        3        4
       22  3/3      3      3      3      3        3        4  done
    """

  expect_table(input, expected, exit_code: 0)
}

test "a shrink retires a failed instance and keeps an unconfirmed one" with scenarios {
  input = """
    running v1
    replicas 3
    delay 3
    at 1 fail 1 v1
    at 10 replicas 4
    at 11 replicas 3
    """

  expected = """
     tick   v1  ready  known  floor  total  counted  ceiling
    start  3/3      3      3      3      3        3        4  done
        1  2/3      2      3      3      3        3        4  fail 1 v1
        4  2/3      2      2      3      3        3        4  stalled
           - v1 has 1 instance not ready
       10  2/3      2      2      4      3        4        5  replicas 4, create 1 v1
       11  2/3      2      2      3      3        4        4  replicas 3, retire 1 v1
       13  2/4      2      2      3      4        4        4
       15  2/3      2      2      3      3        4        4
       16  3/3      3      2      3      3        4        4
       18  3/3      3      2      3      3        3        4
       19  3/3      3      3      3      3        3        4  done
    """

  expect_table(input, expected, exit_code: 0)
}

test "an instance that's starting again no longer counts as failed" with scenarios {
  input = """
    running v1
    replicas 3
    version v1 startup 10
    at 1 fail 1 v1
    at 10 replicas 4
    at 13 recover v1
    at 15 replicas 3
    """

  expected = """
     tick   v1  ready  known  floor  total  counted  ceiling
    start  3/3      3      3      3      3        3        4  done
        1  2/3      2      3      3      3        3        4  fail 1 v1
        2  2/3      2      2      3      3        3        4  stalled
           - v1 has 1 instance not ready
       10  2/3      2      2      4      3        4        5  replicas 4, create 1 v1
       11  2/4      2      2      4      4        4        5
       13  2/4      2      2      4      4        4        5  recover v1
       15  2/4      2      2      3      4        4        4  replicas 3, retire 1 v1
       17  2/3      2      2      3      3        4        4
       18  2/3      2      2      3      3        3        4
       22  3/3      3      2      3      3        3        4
       23  3/3      3      3      3      3        3        4  done
    """

  expect_table(input, expected, exit_code: 0)
}

test "a lower ceiling withdraws a silent host's unconfirmed creations" with scenarios {
  input = """
    running v1
    replicas 2
    hosts 2
    at 1 cut h2
    at 1 replicas 8
    at 30 replicas 2
    at 50 heal h2
    """

  expected = """
     tick   v1  ready  known  floor  total  counted  ceiling
    start  2/2      2      2      2      2        2        3  done
        1  2/2      2      2      8      2        8        9  cut h2, replicas 8, create 6 v1
        2  2/5      2      2      8      5        8        9
        5  5/5      5      2      8      5        8        9
        6  5/5      5      5      8      5        8        9
       12  5/5      5      4      8      5        9        9  h2 is silent, create 1 v1
       13  5/6      5      4      8      6        9        9
       16  6/6      6      4      8      6        9        9
       17  6/6      6      5      8      6        9        9  stalled
           - h2 is silent, with 4 instances counted but not known to be ready
           - can't create 3 more of v1: 9 counted, and the ceiling is 9
       30  6/6      6      2      2      6        9        3  replicas 2, retire 6 v1
       31  3/6      3      2      2      6        9        3
       32  3/3      3      2      2      3        9        3
       33  3/3      3      2      2      3        6        3  stalled
           - h2 is silent, with 4 instances counted but not known to be ready
       50  3/3      3      2      2      3        6        3  heal h2
       51  3/3      3      2      2      3        6        3  h2 is back, retire 1 v1
       52  2/3      2      2      2      3        3        3
       53  2/2      2      2      2      2        3        3
       54  2/2      2      2      2      2        2        3  done
    """

  expect_table(input, expected, exit_code: 0)
}
