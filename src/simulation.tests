// Scenarios go all the way from text to the printed table. Random ones are compared with a replay.
import random
import ./models/replay
import ./plans { Plan, versions_in }
import ./scenario
import ./timeline

// Returns the table's lines, with one space between columns, and how the run ended.
fn printed(text: Str) -> (List<Text>, Verdict) {
  parsed = scenario.parse(text)
  Run { rows, verdict } = run(parsed)
  output = timeline.format(parsed.versions, rows)
  (output.lines().map(line => line.words().list().join(" ")), verdict)
}

fn expect_replay(plan: Plan) {
  (lines, verdict) = printed(plan.written())
  heading = "tick {versions_in(plan.cues).join(" ")} ready known floor total counted ceiling"
  expected = replay.expected_of(plan)
  expect lines[0] == heading
  expect lines[1..] == expected.lines
  expect verdict.note == expected.verdict and verdict.exit_code == expected.exit_code

  // However a run stops short, the last thing that it prints is a reason.
  expect lines[lines.size - 1].starts_with("- ") == (expected.verdict != "done")
}

test "every printed row, verdict and reason is what a replay finds" (seed: u32) {
  expect_replay(Plan(seed, has_guards: each(false, true), has_closings: each(false, true)))
}

test "the same holds when hosts keep going silent, and time is short" (seed: u32) {
  var plan = Plan(seed, has_guards: each(false, true), has_closings: each(false, true))
  var rng = random.new(seed)
  plan.hosts += rng.below(10)
  plan.environment.conditions.loss = 70
  plan.environment.timeout = rng.below(3)
  plan.patience = rng.below(40)
  expect_replay(plan)
}

// Broken versions

test "a second stall is reported, with its own reasons" {
  (lines, _) = printed("""
    running v1
    replicas 2
    version v2 broken
    version v3 broken
    at 1 release v2
    at 20 release v3
    """)

  expect lines.count(line => line.ends_with("stalled")) == 2
  expect lines.last_items(3).join("\n") == """
    - v3 has 1 instance not ready
    - can't create 1 more of v3: 3 counted, and the ceiling is 3
    - can't retire 2 old instances: 2 known ready, and the floor is 2
    """
}

test "a broken version's instance has failed once its startup is over" {
  (lines, _) = printed("""
    running v1
    replicas 1
    hosts 1
    version v1 startup 10 broken
    at 1 replicas 2
    at 5 replicas 1
    """)

  // The second instance was kept, so the stall waits for the end of its startup.
  expect lines.last_items(2).join("\n") == """
    13 0/1 0 0 1 1 1 2 stalled
    - v1 has 1 instance not ready
    """
}

// Closed hosts

test "a host that's opened and closed in one tick is noted empty again" {
  (lines, _) = printed("running v1\nreplicas 1\nat 1 close h2\nat 2 open h2\nat 2 close h2")
  expect lines.last() == "2 1/1 1 1 1 1 1 2 open h2, close h2, h2 is empty, done"
}

test "a host isn't noted empty while a late order could still start an instance there" {
  (lines, verdict) = printed("""
    running v1
    replicas 1
    hosts 2
    delay 5
    at 1 replicas 2
    at 2 close h2
    """)

  // The order to start arrives in tick 6 and the one to stop in 7. It's reported gone in 13.
  expect lines.filter(line => line.contains("is empty")) == ["13 2/2 2 1 2 2 2 3 h2 is empty"]
  expect verdict == :done
}

// Silent hosts

test "a host that comes back doesn't start what was ordered under a higher ceiling" {
  (fault, remedy) = each(("cut", "heal"), ("crash", "restart"))
  Run { rows, verdict } = run(scenario.parse("""
    running v1
    replicas 2
    hosts 2
    at 1 {fault} h2
    at 1 replicas 40
    at 50 replicas 2
    at 100 {remedy} h2
    """))

  later = rows.filter(row => row.tick is some(tick) and tick >= 100)
  expect later.map(row => row.counts.versions[0].total).max() is some(most) and most <= 3
  expect verdict == :done
}

test "a wait that shrinks prints nothing, and keeps no run going" {
  healed = "running v1\nreplicas 3\nsurge 0\nat 10 cut h2\nat 30 heal h2\n"
  (lines, _) = printed(healed)
  expect lines.last() == "31 3/3 3 3 3 3 3 3 h2 is back, done"
  expect printed(healed + "at 2000 surge 0").0 == lines + ["2000 3/3 3 3 3 3 3 3 surge 0, done"]
}

test "brief silences don't abort a good release with a long soak" {
  (lines, verdict) = printed("""
    running v1
    replicas 10
    hosts 10
    loss 60%
    at 1 release v2 soak 3600 deadline 50000
    """)

  expect verdict == :done and lines.any(line => line.contains("is silent"))
}

test "a healthy release that silences keep going points to the timeout, which mends it" {
  set_time_limit(120s)
  text = """
    running v1
    replicas 20
    hosts 10
    surge 10
    loss 60%
    version v2 drain 3600
    at 1 release v2
    seed 2
    """

  expect printed(text).0.last_items(3).join("\n") == """
    100001 . 20/25 20 20 20 25 25 30 out of time
    - waiting for hosts to confirm 5 orders
    - hosts went silent and came back 363 times, so a longer timeout may help
    """
  expect printed(text + "\ntimeout 30").0.last() == "42 . 20/20 20 20 20 20 20 30 done"
}

test "with no events, every silence that has ended is counted" {
  (lines, _) = printed("running v1\nreplicas 20\nhosts 20\nloss 70%\ntimeout 0\npatience 8")
  expect lines.sum(line => line.count("is back")) == 21
  expect lines.last() == "- hosts went silent and came back 21 times, so a longer timeout may help"
}
