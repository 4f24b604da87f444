// Whole runs of plain releases.
import server/scenarios
import ../main { expect_table }

test "a release is printed as a table" with scenarios {
  input = """
    running v1
    replicas 2
    surge 2
    at 5 release v2
    """

  expected = """
     tick   v1   v2  ready  known  floor  total  counted  ceiling
    start  2/2    .      2      2      2      2        2        4  done
        5  2/2    .      2      2      2      2        4        4  release v2, create 2 v2
        6  2/2  0/2      2      2      2      4        4        4
        9  2/2  2/2      4      2      2      4        4        4
       10  2/2  2/2      4      2      2      4        4        4  retire 2 v1
       11  0/2  2/2      2      2      2      4        4        4
       12    .  2/2      2      2      2      2        4        4
       13    .  2/2      2      2      2      2        2        4  done
    """

  expect_table(input, expected, exit_code: 0)
}
