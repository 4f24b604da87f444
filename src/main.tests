// These tests run the real main on a simulated machine.
import server/scenarios { CommandResult, run_command, start_command }

const storm: [u8] = embed "../examples/storm.txt"

fn with_tool(scene: fn()) {
  scenarios.run(main, autostart: false, files: [("storm", storm.utf8_lossy())], scene)
}

test "a release is printed as a table" with scenarios {
  with_tool(() => {
    input = "running v1\nreplicas 2\nsurge 2\nat 5 release v2"
    expected = """
       tick   v1   v2  ready  known  floor  total  counted  ceiling
      start  2/2    .      2      2      2      2        2        4  done
          5  2/2    .      2      2      2      2        4        4  release v2, create 2 v2
          6  2/2  0/2      2      2      2      4        4        4
          9  2/2  2/2      4      2      2      4        4        4
         10  2/2  2/2      4      2      2      4        4        4  retire 2 v1
         11  0/2  2/2      2      2      2      4        4        4
         12    .  2/2      2      2      2      2        4        4
         13    .  2/2      2      2      2      2        2        4  done
      """

    expect run_command("", input: input) == CommandResult { stdout: expected + "\n" }
  })
}

test "a run depends on its seed alone" with scenarios {
  with_tool(() => {
    first = run_command("storm")
    expect first.exit_code == 0
    for note in ["h2 is silent", "h2 is back", "rollback to v2"] {
      expect first.stdout.contains(note)
    }

    expect run_command("storm") == first and run_command("storm --seed 1") == first
    expect run_command("storm --seed 2") != first
  })
}

test "a release that stops short says why, and exits with 1" with scenarios {
  with_tool(() => {
    release = "running v1\nreplicas 2\nat 1 release v2\n"
    for (setting, note) in [("version v2 broken", "stalled"), ("patience 2", "out of time")] {
      result = run_command("", input: release + setting)
      expect result.exit_code == 1 and result.stdout.contains("{note}\n       - ")
    }
  })
}

fn refusal(message: Str) -> CommandResult {
  CommandResult { exit_code: 2, stderr: "waves: {message}\n" }
}

test "bad input exits with 2" with scenarios {
  with_tool(() => {
    expect run_command("x") == refusal("\"x\": no such file or folder")
    expect run_command("", input: "surge lots")
      == refusal("line 1: expected a number from 0 to 1,000,000, not 'lots'")
    expect run_command("", input: "running v1\nreplicas 1\nat 3 rollback")
      == refusal("line 3: there's no release to roll back")
    expect run_command("storm --seed x").exit_code == 2
  })
}

test "a reader that goes away ends the tool with 141" with scenarios {
  with_tool(() => {
    process = start_command("storm")
    process.close_output()
    expect process.wait_for_exit(1m) == 141
  })
}

fn expect_table(input: Str, expected: Str, exit_code: u8) {
  with_tool(() => {
    expect run_command("", input: input) == CommandResult { exit_code, stdout: "{expected}\n" }
  })
}

test "a crash long after two healed cuts is noticed in the usual time" with scenarios {
  input = """
    running v1
    replicas 6
    surge 0
    unavailable 1
    timeout 10
    at 10 cut h3
    at 30 heal h3
    at 100 cut h3
    at 130 heal h3
    at 5000 crash h3
    at 5020 release v2
    """

  expected = """
     tick   v1  v2  ready  known  floor  total  counted  ceiling
    start  6/6   .      6      6      5      6        6        6  done
       10  6/6   .      6      6      5      6        6        6  cut h3
       20  6/6   .      6      4      5      6        6        6  h3 is silent, stalled
           - h3 is silent, with 2 instances counted but not known to be ready
           - can't create 2 more of v1: 6 counted, and the ceiling is 6
       30  6/6   .      6      4      5      6        6        6  heal h3
       31  6/6   .      6      6      5      6        6        6  h3 is back, done
      100  6/6   .      6      6      5      6        6        6  cut h3
      121  6/6   .      6      4      5      6        6        6  h3 is silent, stalled
           - h3 is silent, with 2 instances counted but not known to be ready
           - can't create 2 more of v1: 6 counted, and the ceiling is 6
      130  6/6   .      6      4      5      6        6        6  heal h3
      131  6/6   .      6      6      5      6        6        6  h3 is back, done
     5000  4/4   .      4      6      5      4        6        6  crash h3
     5011  4/4   .      4      4      5      4        6        6  h3 is silent, stalled
           - h3 is silent, with 2 instances counted but not known to be ready
           - can't create 2 more of v1: 6 counted, and the ceiling is 6
     5020  4/4   .      4      4      5      4        6        6  release v2, stalled
           - h3 is silent, with 2 instances counted but not known to be ready
           - can't create 6 more of v2: 6 counted, and the ceiling is 6
           - can't retire 4 old instances: 4 known ready, and the floor is 5
    """

  expect_table(input, expected, exit_code: 1)
}
