// Whole runs of plain releases.
import server/scenarios
import ../main { expect_table }

test "a release is printed as a table" with scenarios {
  input = """
    running v1
    replicas 2
    surge 2
    at 5 release v2
    """

  expected = """
     tick   v1   v2  ready  known  floor  total  counted  ceiling
    start  2/2    .      2      2      2      2        2        4  done
        5  2/2    .      2      2      2      2        4        4  release v2, create 2 v2
        6  2/2  0/2      2      2      2      4        4        4
        9  2/2  2/2      4      2      2      4        4        4
       10  2/2  2/2      4      2      2      4        4        4  retire 2 v1
       11  0/2  2/2      2      2      2      4        4        4
       12    .  2/2      2      2      2      2        4        4
       13    .  2/2      2      2      2      2        2        4  done
    """

  expect_table(input, expected, exit_code: 0)
}

test "a broken first version starts stalled, and overlapping releases replace it" with scenarios {
  input = """
    running v1
    replicas 2
    version v1 broken
    at 5 release v2
    at 7 release v3
    """

  expected = """
     tick   v1   v2   v3  ready  known  floor  total  counted  ceiling
    start  0/2    .    .      0      0      2      2        2        3  stalled
           - v1 has 2 instances not ready
        5  0/2    .    .      0      0      2      2        3        3  release v2, retire 2 v1, create 1 v2
        6  0/2  0/1    .      0      0      2      3        3        3
        7    .  0/1    .      0      0      2      1        3        3  release v3, retire 1 v2
        8    .  0/1    .      0      0      2      1        3        3  create 2 v3
        9    .    .  0/2      0      0      2      2        3        3
       10    .    .  0/2      0      0      2      2        2        3
       12    .    .  2/2      2      0      2      2        2        3
       13    .    .  2/2      2      2      2      2        2        3  done
    """

  expect_table(input, expected, exit_code: 0)
}
