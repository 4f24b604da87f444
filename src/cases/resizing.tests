// Whole runs in which `replicas` changes.
import server/scenarios
import ../main { expect_table }

test "a shrink retires a failed instance and keeps a starting one" with scenarios {
  input = """
    running v1
    replicas 3
    version v1 startup 10
    at 1 fail 1 v1
    at 10 replicas 4
    at 15 replicas 3
    """

  expected = """
     tick   v1  ready  known  floor  total  counted  ceiling
    start  3/3      3      3      3      3        3        4  done
        1  2/3      2      3      3      3        3        4  fail 1 v1
        2  2/3      2      2      3      3        3        4  stalled
           - v1 has 1 instance not ready
       10  2/3      2      2      4      3        4        5  replicas 4, create 1 v1
       11  2/4      2      2      4      4        4        5
       15  2/4      2      2      3      4        4        4  replicas 3, retire 1 v1
       17  2/3      2      2      3      3        4        4
       18  2/3      2      2      3      3        3        4
       21  3/3      3      2      3      3        3        4
       22  3/3      3      3      3      3        3        4  done
    """

  expect_table(input, expected, exit_code: 0)
}

test "a shrink retires a failed instance and keeps an unconfirmed one" with scenarios {
  input = """
    running v1
    replicas 3
    delay 3
    at 1 fail 1 v1
    at 10 replicas 4
    at 11 replicas 3
    """

  expected = """
     tick   v1  ready  known  floor  total  counted  ceiling
    start  3/3      3      3      3      3        3        4  done
        1  2/3      2      3      3      3        3        4  fail 1 v1
        4  2/3      2      2      3      3        3        4  stalled
           - v1 has 1 instance not ready
       10  2/3      2      2      4      3        4        5  replicas 4, create 1 v1
       11  2/3      2      2      3      3        4        4  replicas 3, retire 1 v1
       13  2/4      2      2      3      4        4        4
       15  2/3      2      2      3      3        4        4
       16  3/3      3      2      3      3        4        4
       18  3/3      3      2      3      3        3        4
       19  3/3      3      3      3      3        3        4  done
    """

  expect_table(input, expected, exit_code: 0)
}

test "an instance that's starting again no longer counts as failed" with scenarios {
  input = """
    running v1
    replicas 3
    version v1 startup 10
    at 1 fail 1 v1
    at 10 replicas 4
    at 13 recover v1
    at 15 replicas 3
    """

  expected = """
     tick   v1  ready  known  floor  total  counted  ceiling
    start  3/3      3      3      3      3        3        4  done
        1  2/3      2      3      3      3        3        4  fail 1 v1
        2  2/3      2      2      3      3        3        4  stalled
           - v1 has 1 instance not ready
       10  2/3      2      2      4      3        4        5  replicas 4, create 1 v1
       11  2/4      2      2      4      4        4        5
       13  2/4      2      2      4      4        4        5  recover v1
       15  2/4      2      2      3      4        4        4  replicas 3, retire 1 v1
       17  2/3      2      2      3      3        4        4
       18  2/3      2      2      3      3        3        4
       22  3/3      3      2      3      3        3        4
       23  3/3      3      3      3      3        3        4  done
    """

  expect_table(input, expected, exit_code: 0)
}
