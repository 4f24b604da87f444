// Whole runs in which hosts are closed and opened.
import server/scenarios
import ../main { expect_table }

test "a closed host is emptied, and stays closed through a crash and a restart" with scenarios {
  input = """
    running v1
    replicas 6
    surge 2
    unavailable 2
    at 1 close h2
    at 10 crash h2
    at 12 restart h2
    at 14 replicas 7
    at 25 crash h2
    at 26 restart h2
    at 30 open h2
    """

  expected = """
     tick   v1  ready  known  floor  total  counted  ceiling
    start  6/6      6      6      4      6        6        8  done
        1  6/6      6      4      4      6        8        8  close h2, retire 2 v1, create 2 v1
        2  4/8      4      4      4      8        8        8
        3  4/6      4      4      4      6        8        8
        4  4/6      4      4      4      6        6        8  h2 is empty
        5  6/6      6      4      4      6        6        8
        6  6/6      6      6      4      6        6        8  done
       10  6/6      6      6      4      6        6        8  crash h2
       12  6/6      6      6      4      6        6        8  restart h2
       13  6/6      6      6      4      6        6        8  done
       14  6/6      6      6      5      6        7        9  replicas 7, create 1 v1
       15  6/7      6      6      5      7        7        9
       18  7/7      7      6      5      7        7        9
       19  7/7      7      7      5      7        7        9  done
       25  7/7      7      7      5      7        7        9  crash h2
       26  7/7      7      7      5      7        7        9  restart h2
       27  7/7      7      7      5      7        7        9  done
       30  7/7      7      7      5      7        7        9  open h2, done
    """

  expect_table(input, expected, exit_code: 0)
}

test "a closed host's starting instance is retired and replaced at once" with scenarios {
  input = """
    running v1
    replicas 2
    at 1 replicas 3
    at 3 close h3
    """

  expected = """
     tick   v1  ready  known  floor  total  counted  ceiling
    start  2/2      2      2      2      2        2        3  done
        1  2/2      2      2      3      2        3        4  replicas 3, create 1 v1
        2  2/3      2      2      3      3        3        4
        3  2/3      2      2      3      3        4        4  close h3, retire 1 v1, create 1 v1
        4  2/4      2      2      3      4        4        4
        5  2/3      2      2      3      3        4        4
        6  2/3      2      2      3      3        3        4  h3 is empty
        7  3/3      3      2      3      3        3        4
        8  3/3      3      3      3      3        3        4  done
    """

  expect_table(input, expected, exit_code: 0)
}

test "a host is noted empty once for each closing, by host number" with scenarios {
  input = """
    running v1
    replicas 2
    hosts 4
    at 1 close h4
    at 1 close h3
    at 2 close h3
    at 3 open h1
    at 4 close h1
    at 4 open h1
    at 5 open h4
    at 6 close h4
    """

  expected = """
     tick   v1  ready  known  floor  total  counted  ceiling
    start  2/2      2      2      2      2        2        3  done
        1  2/2      2      2      2      2        2        3  close h4, close h3, h3 is empty, h4 is empty, done
        2  2/2      2      2      2      2        2        3  close h3, done
        3  2/2      2      2      2      2        2        3  open h1, done
        4  2/2      2      2      2      2        2        3  close h1, open h1, done
        5  2/2      2      2      2      2        2        3  open h4, done
        6  2/2      2      2      2      2        2        3  close h4, h4 is empty, done
    """

  expect_table(input, expected, exit_code: 0)
}

test "a release takes a closed host's instances first" with scenarios {
  input = """
    running v1
    replicas 6
    surge 2
    unavailable 2
    at 1 release v2
    at 1 close h3
    """

  expected = """
     tick   v1   v2  ready  known  floor  total  counted  ceiling
    start  6/6    .      6      6      4      6        6        8  done
        1  6/6    .      6      4      4      6        8        8  release v2, close h3, retire 2 v1, create 2 v2
        2  4/6  0/2      4      4      4      8        8        8
        3  4/4  0/2      4      4      4      6        8        8
        4  4/4  0/2      4      4      4      6        8        8  create 2 v2, h3 is empty
        5  4/4  2/4      6      4      4      8        8        8
        6  4/4  2/4      6      4      4      8        8        8  retire 2 v1
        7  2/4  2/4      4      4      4      8        8        8
        8  2/2  4/4      6      4      4      6        8        8
        9  2/2  4/4      6      4      4      6        8        8  retire 2 v1, create 2 v2
       10  0/2  4/6      4      4      4      8        8        8
       11    .  4/6      4      4      4      6        8        8
       12    .  4/6      4      4      4      6        6        8
       13    .  6/6      6      4      4      6        6        8
       14    .  6/6      6      6      4      6        6        8  done
    """

  expect_table(input, expected, exit_code: 0)
}

test "a closing waits for a trial to pass" with scenarios {
  input = """
    running v1
    replicas 4
    hosts 2
    surge 2
    unavailable 2
    at 1 release v2 canary 1 soak 10
    at 3 close h2
    """

  expected = """
     tick   v1   v2  ready  known  floor  total  counted  ceiling
    start  4/4    .      4      4      2      4        4        6  done
        1  4/4    .      4      3      2      4        5        6  release v2 canary 1 soak 10, retire 1 v1, create 1 v2
        2  3/4  0/1      3      3      2      5        5        6
        3  3/3  0/1      3      3      2      4        5        6  close h2
        4  3/3  0/1      3      3      2      4        4        6
        5  3/3  1/1      4      3      2      4        4        6
        6  3/3  1/1      4      4      2      4        4        6
       16  3/3  1/1      4      2      2      4        6        6  v2 passed, retire 2 v1, create 2 v2
       17  1/3  1/3      2      2      2      6        6        6
       18  1/1  1/3      2      2      2      4        6        6
       19  1/1  1/3      2      2      2      4        5        6  create 1 v2, h2 is empty
       20  1/1  3/4      4      2      2      5        5        6
       21  1/1  3/4      4      3      2      5        5        6  retire 1 v1
       22  0/1  3/4      3      3      2      5        5        6
       23    .  4/4      4      3      2      4        5        6
       24    .  4/4      4      4      2      4        4        6  done
    """

  expect_table(input, expected, exit_code: 0)
}

test "a closing waits for a silent host to come back" with scenarios {
  input = """
    running v1
    replicas 6
    surge 2
    at 1 cut h2
    at 20 close h2
    at 30 heal h2
    """

  expected = """
     tick   v1  ready  known  floor  total  counted  ceiling
    start  6/6      6      6      6      6        6        8  done
        1  6/6      6      6      6      6        6        8  cut h2
       12  6/6      6      4      6      6        8        8  h2 is silent, create 2 v1
       13  6/8      6      4      6      8        8        8
       16  8/8      8      4      6      8        8        8
       17  8/8      8      6      6      8        8        8  stalled
           - h2 is silent, with 2 instances counted but not known to be ready
       20  8/8      8      6      6      8        8        8  close h2, stalled
           - h2 is silent, with 2 instances counted but not known to be ready
       30  8/8      8      6      6      8        8        8  heal h2
       31  8/8      8      6      6      8        8        8  h2 is back, retire 2 v1
       32  6/8      6      6      6      8        8        8
       33  6/6      6      6      6      6        8        8
       34  6/6      6      6      6      6        6        8  h2 is empty, done
    """

  expect_table(input, expected, exit_code: 0)
}

test "a closing stalls for lack of room, until the host is opened" with scenarios {
  input = """
    running v1
    replicas 4
    hosts 2
    capacity 3
    unavailable 2
    at 1 close h2
    at 15 open h2
    """

  expected = """
     tick   v1  ready  known  floor  total  counted  ceiling
    start  4/4      4      4      2      4        4        5  done
        1  4/4      4      2      2      4        5        5  close h2, retire 2 v1, create 1 v1
        2  2/5      2      2      2      5        5        5
        3  2/3      2      2      2      3        5        5
        4  2/3      2      2      2      3        3        5  h2 is empty
        5  3/3      3      2      2      3        3        5
        6  3/3      3      3      2      3        3        5  stalled
           - can't create 1 more of v1: every host is closed, full or silent
       15  3/3      3      3      2      3        4        5  open h2, create 1 v1
       16  3/4      3      3      2      4        4        5
       19  4/4      4      3      2      4        4        5
       20  4/4      4      4      2      4        4        5  done
    """

  expect_table(input, expected, exit_code: 0)
}

test "a stall names the closed host that the floor keeps an instance on" with scenarios {
  input = """
    running v1
    replicas 6
    surge 2
    at 1 fail 1 v1
    at 5 close h2
    """

  expected = """
     tick   v1  ready  known  floor  total  counted  ceiling
    start  6/6      6      6      6      6        6        8  done
        1  5/6      5      6      6      6        6        8  fail 1 v1
        2  5/6      5      5      6      6        6        8  stalled
           - v1 has 1 instance not ready
        5  5/6      5      5      6      6        8        8  close h2, create 2 v1
        6  5/8      5      5      6      8        8        8
        9  7/8      7      5      6      8        8        8
       10  7/8      7      6      6      8        8        8  retire 1 v1
       11  6/8      6      6      6      8        8        8
       12  6/7      6      6      6      7        8        8
       13  6/7      6      6      6      7        7        8  stalled
           - v1 has 1 instance not ready
           - can't move 1 instance off h2: 6 known ready, and the floor is 6
    """

  expect_table(input, expected, exit_code: 1)
}

test "a stall names each closed host by number, on trial or not" with scenarios {
  input = """
    running v1
    replicas 4
    surge 0
    at 1 release v2 canary 1
    at 1 close h3
    at 1 close h1
    at 5 release v3
    """

  expected = """
     tick   v1  v2  v3  ready  known  floor  total  counted  ceiling
    start  4/4   .   .      4      4      4      4        4        4  done
        1  4/4   .   .      4      4      4      4        4        4  release v2 canary 1, close h3, close h1, stalled
           - v2 is on trial, with 0 of 1 known ready
           - surge and unavailable are both 0, which leaves no room for a swap
           - can't create 1 more of v2: 4 counted, and the ceiling is 4
           - can't retire 1 old instance: 4 known ready, and the floor is 4
           - can't move 2 instances off h1: v2 is on trial
           - can't move 1 instance off h3: v2 is on trial
        5  4/4   .   .      4      4      4      4        4        4  release v3, stalled
           - surge and unavailable are both 0, which leaves no room for a swap
           - can't create 4 more of v3: 4 counted, and the ceiling is 4
           - can't retire 4 old instances: 4 known ready, and the floor is 4
           - can't move 2 instances off h1: 4 known ready, and the floor is 4
           - can't move 1 instance off h3: 4 known ready, and the floor is 4
    """

  expect_table(input, expected, exit_code: 1)
}
