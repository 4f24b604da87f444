// These tests run the real main on a simulated machine. They try the command itself: its arguments,
// input and exit codes. Each feature's whole runs are in a file of their own, in cases/.
import server/scenarios { CommandResult, run_command, start_command, write_file }

const storm: [u8] = embed "../examples/storm.txt"
const overlap: [u8] = embed "../examples/overlap.txt"
const readme: [u8] = embed "../README.md"

fn with_tool(scene: fn()) {
  scenarios.run(main, autostart: false, files: [("storm", storm.utf8_lossy())], scene)
}

pub fn expect_table(input: Str, expected: Str, exit_code: u8) {
  with_tool(() => {
    expect run_command("", input: input) == CommandResult { exit_code, stdout: "{expected}\n" }
  })
}

test "README.md shows its example's whole scenario and output" with scenarios {
  with_tool(() => {
    write_file("overlap", overlap)
    result = run_command("overlap")
    expect result.exit_code == 0
    for block in [Text(overlap.utf8_lossy()), result.stdout] {
      expect readme.contains("```\n{block}```")
    }
  })
}

test "a run depends on its seed alone" with scenarios {
  with_tool(() => {
    first = run_command("storm")
    expect first.exit_code == 0
    for note in ["h2 is silent", "h2 is back", "rollback to v2"] {
      expect first.stdout.contains(note)
    }

    expect run_command("storm") == first and run_command("storm --seed 1") == first
    expect run_command("storm --seed 2") != first
  })
}

test "--seed takes the place of the scenario's seed" with scenarios {
  input = """
    running v1
    replicas 3
    surge 1
    unavailable 1
    hosts 2
    seed 3
    delay 1..4
    loss 30%
    repeats 20%
    at 1 release v2
    """

  expected = """
     tick   v1   v2  ready  known  floor  total  counted  ceiling
    start  3/3    .      3      3      2      3        3        4  done
        1  3/3    .      3      2      2      3        4        4  release v2, retire 1 v1, create 1 v2
        3  2/3    .      2      2      2      3        4        4
        4  2/2  0/1      2      2      2      3        4        4
        6  2/2  0/1      2      2      2      3        4        4  create 1 v2
        7  2/2  1/1      3      2      2      3        4        4
        9  2/2  1/2      3      2      2      4        4        4
       10  2/2  1/2      3      2      2      4        4        4  retire 1 v1
       12  2/2  2/2      4      2      2      4        4        4
       13  1/2  2/2      3      2      2      4        4        4
       14  1/1  2/2      3      2      2      3        4        4
       16  1/1  2/2      3      2      2      3        4        4  retire 1 v1
       17  0/1  2/2      2      2      2      3        4        4  create 1 v2
       18    .  2/2      2      2      2      2        4        4
       19    .  2/2      2      2      2      2        3        4
       20    .  2/3      2      2      2      3        3        4
       23    .  3/3      3      2      2      3        3        4
       26    .  3/3      3      3      2      3        3        4  done
    """

  with_tool(() => {
    write_file("lossy.txt", input)
    expect run_command("lossy.txt --seed 7") == CommandResult { stdout: "{expected}\n" }
  })
}

test "a # inside a name is part of it, and a lone CR ends a comment" with scenarios {
  input = """
    running build#11
    replicas 2 # two\rversion build#12 broken
    at 1 release build#12 canary 1 soak 5 #guarded
    """

  expected = """
     tick  build#11  build#12  ready  known  floor  total  counted  ceiling
    start       2/2         .      2      2      2      2        2        3  done
        1       2/2         .      2      2      2      2        3        3  release build#12 canary 1 soak 5, create 1 build#12
        2       2/2       0/1      2      2      2      3        3        3
        6       2/2       0/1      2      2      2      3        3        3  abort build#12 (failed), rollback to build#11, retire 1 build#12
        8       2/2         .      2      2      2      2        3        3
        9       2/2         .      2      2      2      2        2        3  done
    """

  expect_table(input, expected, exit_code: 4)
}

fn refusal(message: Str) -> CommandResult {
  CommandResult { exit_code: 2, stderr: "waves: {message}\n" }
}

test "a bad argument exits with 2" with scenarios {
  with_tool(() => {
    expect run_command("x") == refusal("\"x\": no such file or folder")
    expect run_command("storm --seed x").exit_code == 2
  })
}

test "a bad scenario exits with 2, and names its line" with scenarios {
  (input, message) = each(
    ("surge lots", "line 1: expected a number from 0 to 1,000,000, not 'lots'"),
    ("running v1\nreplicas 6#six\n", "line 2: expected a number from 0 to 1,000,000, not '6#six'"),
    // A lone CR counts for line numbers, as LF and CRLF do.
    (
      "running v1\r\n# c\rreplicas 6#six\n",
      "line 3: expected a number from 0 to 1,000,000, not '6#six'",
    ),
    (
      "running v1\nreplicas 3\nversion v1 startup 10 drain 2 startup 2\n",
      "line 3: 'startup' is given twice",
    ),
    (
      "running v1\nreplicas 3\nat 1 release v2 canary 1 soak 5 canary 2\n",
      "line 3: 'canary' is given twice",
    ),
    ("running v1\nreplicas 2\nat 1 close h4\n", "line 3: expected a host from h1 to h3, not 'h4'"),
    ("running v1\nreplicas 1\nat 3 rollback", "line 3: there's no release to roll back"),
    (
      "running v1\nreplicas 2\nat 1 release v2\nat 2 rollback\nat 3 rollback\n",
      "line 5: there's no release to roll back",
    ),
  )

  with_tool(() => { expect run_command("", input: input) == refusal(message) })
}

test "a release that stops short says why, and exits with 1" with scenarios {
  with_tool(() => {
    release = "running v1\nreplicas 2\nat 1 release v2\n"
    for (setting, note) in [("version v2 broken", "stalled"), ("patience 2", "out of time")] {
      result = run_command("", input: release + setting)
      expect result.exit_code == 1 and result.stdout.contains("{note}\n       - ")
    }
  })
}

test "the exit code is 4 just if the run is done and an abort last set the version" with scenarios {
  aborted = "running v1\nreplicas 2\nversion v2 broken\nat 1 release v2 canary 1\n"
  with_tool(() => {
    for (events, exit_code) in [
      ("", 4),
      ("at 50 release v1 canary 1", 4),
      ("at 50 replicas 3", 4),
      ("at 50 release v3", 0),
      ("at 50 release v3\nat 50 rollback\nat 50 rollback", 0),
      ("at 50 fail 1 v1", 1),
      ("at 2 rollback\nat 3 rollback", 2),
    ] {
      expect run_command("", input: aborted + events).exit_code == exit_code
    }
  })
}

test "a reader that goes away ends the tool with 141" with scenarios {
  with_tool(() => {
    process = start_command("storm")
    process.close_output()
    expect process.wait_for_exit(1m) == 141
  })
}
