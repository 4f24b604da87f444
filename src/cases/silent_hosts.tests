// Whole runs in which hosts go silent: their waits, and the line on timeouts.
import server/scenarios
import ../main { expect_table }

test "a wait is still doubled 999 ticks after a late report" with scenarios {
  input = """
    running v1
    replicas 2
    surge 0
    hosts 2
    timeout 10
    at 10 cut h2
    at 30 heal h2
    at 1031 cut h2
    """

  expected = """
     tick   v1  ready  known  floor  total  counted  ceiling
    start  2/2      2      2      2      2        2        2  done
       10  2/2      2      2      2      2        2        2  cut h2
       20  2/2      2      1      2      2        2        2  h2 is silent, stalled
           - h2 is silent, with 1 instance counted but not known to be ready
           - can't create 1 more of v1: 2 counted, and the ceiling is 2
       30  2/2      2      1      2      2        2        2  heal h2
       31  2/2      2      2      2      2        2        2  h2 is back, done
     1031  2/2      2      2      2      2        2        2  cut h2
     1052  2/2      2      1      2      2        2        2  h2 is silent, stalled
           - h2 is silent, with 1 instance counted but not known to be ready
           - can't create 1 more of v1: 2 counted, and the ceiling is 2
    """

  expect_table(input, expected, exit_code: 1)
}

test "a wait shrinks 1,000 ticks after a late report, and doubles from there" with scenarios {
  input = """
    running v1
    replicas 2
    surge 0
    hosts 2
    timeout 10
    at 10 cut h2
    at 30 heal h2
    at 500 cut h2
    at 509 heal h2
    at 1032 cut h2
    at 1050 heal h2
    at 1100 cut h2
    """

  expected = """
     tick   v1  ready  known  floor  total  counted  ceiling
    start  2/2      2      2      2      2        2        2  done
       10  2/2      2      2      2      2        2        2  cut h2
       20  2/2      2      1      2      2        2        2  h2 is silent, stalled
           - h2 is silent, with 1 instance counted but not known to be ready
           - can't create 1 more of v1: 2 counted, and the ceiling is 2
       30  2/2      2      1      2      2        2        2  heal h2
       31  2/2      2      2      2      2        2        2  h2 is back, done
      500  2/2      2      2      2      2        2        2  cut h2
      509  2/2      2      2      2      2        2        2  heal h2, done
     1032  2/2      2      2      2      2        2        2  cut h2
     1042  2/2      2      1      2      2        2        2  h2 is silent, stalled
           - h2 is silent, with 1 instance counted but not known to be ready
           - can't create 1 more of v1: 2 counted, and the ceiling is 2
     1050  2/2      2      1      2      2        2        2  heal h2
     1051  2/2      2      2      2      2        2        2  h2 is back, done
     1100  2/2      2      2      2      2        2        2  cut h2
     1121  2/2      2      1      2      2        2        2  h2 is silent, stalled
           - h2 is silent, with 1 instance counted but not known to be ready
           - can't create 1 more of v1: 2 counted, and the ceiling is 2
    """

  expect_table(input, expected, exit_code: 1)
}

test "a late report keeps a wait long, even if the host didn't go silent" with scenarios {
  input = """
    running v1
    replicas 2
    surge 0
    hosts 2
    timeout 10
    at 10 cut h2
    at 30 heal h2
    at 500 cut h2
    at 510 heal h2
    at 1032 cut h2
    """

  expected = """
     tick   v1  ready  known  floor  total  counted  ceiling
    start  2/2      2      2      2      2        2        2  done
       10  2/2      2      2      2      2        2        2  cut h2
       20  2/2      2      1      2      2        2        2  h2 is silent, stalled
           - h2 is silent, with 1 instance counted but not known to be ready
           - can't create 1 more of v1: 2 counted, and the ceiling is 2
       30  2/2      2      1      2      2        2        2  heal h2
       31  2/2      2      2      2      2        2        2  h2 is back, done
      500  2/2      2      2      2      2        2        2  cut h2
      510  2/2      2      2      2      2        2        2  heal h2, done
     1032  2/2      2      2      2      2        2        2  cut h2
     1053  2/2      2      1      2      2        2        2  h2 is silent, stalled
           - h2 is silent, with 1 instance counted but not known to be ready
           - can't create 1 more of v1: 2 counted, and the ceiling is 2
    """

  expect_table(input, expected, exit_code: 1)
}

test "a crash long after two healed cuts is noticed in the usual time" with scenarios {
  input = """
    running v1
    replicas 6
    surge 0
    unavailable 1
    timeout 10
    at 10 cut h3
    at 30 heal h3
    at 100 cut h3
    at 130 heal h3
    at 5000 crash h3
    at 5020 release v2
    """

  expected = """
     tick   v1  v2  ready  known  floor  total  counted  ceiling
    start  6/6   .      6      6      5      6        6        6  done
       10  6/6   .      6      6      5      6        6        6  cut h3
       20  6/6   .      6      4      5      6        6        6  h3 is silent, stalled
           - h3 is silent, with 2 instances counted but not known to be ready
           - can't create 2 more of v1: 6 counted, and the ceiling is 6
       30  6/6   .      6      4      5      6        6        6  heal h3
       31  6/6   .      6      6      5      6        6        6  h3 is back, done
      100  6/6   .      6      6      5      6        6        6  cut h3
      121  6/6   .      6      4      5      6        6        6  h3 is silent, stalled
           - h3 is silent, with 2 instances counted but not known to be ready
           - can't create 2 more of v1: 6 counted, and the ceiling is 6
      130  6/6   .      6      4      5      6        6        6  heal h3
      131  6/6   .      6      6      5      6        6        6  h3 is back, done
     5000  4/4   .      4      6      5      4        6        6  crash h3
     5011  4/4   .      4      4      5      4        6        6  h3 is silent, stalled
           - h3 is silent, with 2 instances counted but not known to be ready
           - can't create 2 more of v1: 6 counted, and the ceiling is 6
     5020  4/4   .      4      4      5      4        6        6  release v2, stalled
           - h3 is silent, with 2 instances counted but not known to be ready
           - can't create 6 more of v2: 6 counted, and the ceiling is 6
           - can't retire 4 old instances: 4 known ready, and the floor is 5
    """

  expect_table(input, expected, exit_code: 1)
}

test "the reason for having no room changes as full hosts go silent" with scenarios {
  input = """
    running v1
    replicas 4
    hosts 2
    capacity 2
    at 1 replicas 5
    at 5 cut h2
    at 25 cut h1
    """

  expected = """
     tick   v1  ready  known  floor  total  counted  ceiling
    start  4/4      4      4      4      4        4        5  done
        1  4/4      4      4      5      4        4        6  replicas 5, stalled
           - can't create 1 more of v1: every host is full
        5  4/4      4      4      5      4        4        6  cut h2
       16  4/4      4      2      5      4        4        6  h2 is silent, stalled
           - h2 is silent, with 2 instances counted but not known to be ready
           - can't create 3 more of v1: every host is full or silent
       25  4/4      4      2      5      4        4        6  cut h1
       36  4/4      4      0      5      4        4        6  h1 is silent, stalled
           - h1 is silent, with 2 instances counted but not known to be ready
           - h2 is silent, with 2 instances counted but not known to be ready
           - can't create 5 more of v1: every host is silent
    """

  expect_table(input, expected, exit_code: 1)
}

test "a run can be out of time before a crash is noticed" with scenarios {
  input = """
    running v1
    replicas 2
    patience 0
    at 1 crash h1
    """

  expected = """
     tick   v1  ready  known  floor  total  counted  ceiling
    start  2/2      2      2      2      2        2        3  done
        1  1/1      1      2      2      1        2        3  crash h1, out of time
           - the controller sees nothing to do, but its reports are behind
    """

  expect_table(input, expected, exit_code: 1)
}

test "a run that's out of time says how often hosts went silent and came back" with scenarios {
  input = """
    running v1
    replicas 20
    hosts 10
    surge 10
    loss 60%
    version v2 drain 3600
    at 1 release v2
    seed 2
    patience 150
    """

  expected = """
     tick     v1     v2  ready  known  floor  total  counted  ceiling
    start  20/20      .     20     20     20     20       20       30  done
        1  20/20      .     20     20     20     20       30       30  release v2, create 10 v2
        2  20/20    0/3     20     20     20     23       30       30
        3  20/20    0/8     20     20     20     28       30       30
        5  20/20    3/9     23     20     20     29       30       30
        6  20/20    8/9     28     20     20     29       30       30  retire 1 v1
        7  20/20    8/9     28     20     20     29       30       30  retire 5 v1
        8  15/20   9/10     24     20     20     30       30       30  retire 1 v1
        9  15/15   9/10     24     20     20     25       30       30  retire 1 v1
       10  15/15   9/10     24     20     20     25       30       30  retire 1 v1, create 1 v2
       11  13/15  10/11     23     20     20     26       30       30
       12  13/13  10/11     23     20     20     24       30       30  create 1 v2
       13  12/13  10/12     22     20     20     25       30       30  retire 1 v1, create 2 v2
       14  12/12  11/13     23     20     20     25       30       30  create 2 v2
       15  11/12  11/15     22     20     20     27       30       30  create 1 v2
       16  11/11  12/16     23     20     20     27       30       30  retire 1 v1, create 1 v2
       17   9/11  13/18     22     20     20     29       30       30
       18    9/9  15/18     24     20     20     27       30       30  retire 2 v1, create 1 v2
       19    8/9  16/18     24     20     20     27       30       30  retire 1 v1
       20    7/8  18/19     25     20     20     27       30       30  retire 1 v1, create 1 v2
       21    5/7  18/19     23     20     20     26       30       30
       22    5/5  18/19     23     20     20     24       29       30  retire 1 v1
       23    5/5  19/19     24     20     20     24       27       30  retire 1 v1
       24    4/5  19/19     23     20     20     24       26       30  retire 1 v1
       25    4/4  19/19     23     20     20     23       26       30
       26    3/4  19/19     22     20     20     23       26       30
       27    3/3  19/19     22     20     20     22       25       30  retire 1 v1
       28    2/3  19/20     21     20     20     23       25       30
       29    2/2  19/20     21     20     20     22       23       30
       30    1/2  19/20     20     20     20     22       23       30
       31    1/1  20/20     21     20     20     21       23       30
       32    1/1  20/20     21     20     20     21       22       30
       33    1/1  20/20     21     20     20     21       21       30
       35    1/1  20/20     21     20     20     21       21       30  retire 1 v1
       38    0/1  20/20     20     20     20     21       21       30
       39      .  20/20     20     20     20     20       21       30
       41      .  20/20     20     18     20     20       23       30  h7 is silent, create 2 v2
       42      .  20/21     20     18     20     21       22       30
       43      .  20/22     20     20     20     22       22       30  h7 is back, retire 2 v2
       45      .  21/22     21     20     20     22       22       30
       49      .  20/22     20     20     20     22       22       30
      114      .  20/22     20     18     20     22       24       30  h2 is silent, create 2 v2
      115      .  20/23     20     18     20     23       24       30
      116      .  20/24     20     18     20     24       24       30
      118      .  21/24     21     18     20     24       24       30
      119      .  22/24     22     20     20     24       24       30  h2 is back, retire 2 v2
      120      .  21/24     21     20     20     24       24       30
      122      .  20/24     20     20     20     24       24       30
      151      .  20/24     20     20     20     24       24       30  out of time
           - waiting for hosts to confirm 4 orders
           - hosts went silent and came back 2 times, so a longer timeout may help
    """

  expect_table(input, expected, exit_code: 1)
}

test "only silences since the last event are counted, after the lines on closed hosts"
    with scenarios {
  input = """
    running v1
    replicas 3
    timeout 3
    version v2 startup 30
    at 1 cut h1
    at 2 cut h2
    at 5 heal h1
    at 5 heal h2
    at 5 release v2
    at 5 close h3
    patience 5
    """

  expected = """
     tick   v1   v2  ready  known  floor  total  counted  ceiling
    start  3/3    .      3      3      3      3        3        4  done
        1  3/3    .      3      3      3      3        3        4  cut h1
        2  3/3    .      3      3      3      3        3        4  cut h2
        4  3/3    .      3      2      3      3        4        4  h1 is silent, create 1 v1
        5  3/3    .      3      1      3      3        4        4  heal h1, heal h2, release v2, close h3, h2 is silent, retire 1 v1
        6  3/3    .      3      3      3      3        4        4  h1 is back, h2 is back
        7  3/3    .      3      3      3      3        4        4  create 1 v2
        8  3/3  0/1      3      3      3      4        4        4
       10  3/3  0/1      3      3      3      4        4        4  out of time
           - v2 has 1 instance not ready
           - can't create 2 more of v2: 4 counted, and the ceiling is 4
           - can't retire 3 old instances: 3 known ready, and the floor is 3
           - can't move 1 instance off h3: 3 known ready, and the floor is 3
           - hosts went silent and came back 1 time, so a longer timeout may help
    """

  expect_table(input, expected, exit_code: 1)
}
