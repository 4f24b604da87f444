// Random scenarios go all the way from text to the printed table, which is compared with a replay.
// The replay drives a cluster by hand, and works out each row for itself.
import random
import ./cluster { Event }
import ./host { Behavior }
import ./limits { Limits }
import ./network { Conditions }
import ./models/reasons
import ./models/releases
import ./scenario
import ./timeline

const names: List<Text> = ["v1", "v2", "v3"]

data Cue { tick: Int, event: Event, words: Text }

// A scenario as it's meant, before it's written down.
data Plan {
  limits: Limits,
  hosts: Size,
  capacity: Int,
  environment: Environment,
  patience: Int,
  seed: Int,
  cues: List<Cue>,
}

fn draw_cue(edit rng: random.Rng, tick: Int, hosts: Size) -> Cue {
  version = names[rng.below(names.size)]
  host = rng.below(hosts)
  count = rng.below(4)
  (event, words) = match rng.below(13) {
    0..=2 => (Event.release(version, none), "release {version}")
    3 => (Event.rollback, "rollback")
    4 => (Event.replicas(2 * count), "replicas {2 * count}")
    5 => (Event.surge(count), "surge {count}")
    6 => (Event.unavailable(count), "unavailable {count}")
    7 => (Event.cut(host), "cut h{host + 1}")
    8 => (Event.heal(host), "heal h{host + 1}")
    9 => (Event.crash(host), "crash h{host + 1}")
    10 => (Event.restart(host), "restart h{host + 1}")
    11 => (Event.fail(count, "v1"), "fail {count} v1")
    else => (Event.recover("v1"), "recover v1")
  }

  Cue { tick, event, words }
}

// Writes a guard's parts in a random order, and leaves out a soak of 0 if it can.
fn guarded_cue(edit rng: random.Rng, tick: Int) -> Cue {
  version = names[rng.below(names.size)]
  guard = releases.random_guard(edit rng)
  var parts = List<Text>()
  if guard.canary is some(count) { parts.push("canary {count}") }
  if guard.deadline is some(ticks) { parts.push("deadline {ticks}") }
  if guard.soak > 0 or parts.is_empty() { parts.push("soak {guard.soak}") }
  rng.shuffle(edit parts)
  Cue { tick, event: :release(version, guard), words: "release {version} {parts.join(" ")}" }
}

fn closing_cue(edit rng: random.Rng, tick: Int, hosts: Size) -> Cue {
  host = rng.below(hosts)
  if rng.chance(0.7) {
    return Cue { tick, event: :close(host), words: "close h{host + 1}" }
  }

  Cue { tick, event: :open(host), words: "open h{host + 1}" }
}

// The versions that a rollback would go back through, ending with the one that's wanted, if there
// has been no abort.
fn standing_releases(cues: [Cue]) -> List<Text> {
  var standing: List<Text> = ["v1"]
  for cue in cues {
    if cue.event is :release(version, _) and standing.last() != version { standing.push(version) }
    if cue.event == :rollback { _ = standing.pop() }
  }

  standing
}

fn Plan.new(seed: Int, has_guards: Bool, has_closings: Bool) -> Plan {
  var rng = random.new(seed), cues = List<Cue>(), tick = 0
  hosts = rng.between(1, 3)
  for _ in 0..rng.below(9) {
    tick += [0, 1, 5, 40][rng.below(4)]  // Some events tie, some overlap and some find it at rest.
    if has_closings and rng.chance(0.4) {
      cues.push(closing_cue(edit rng, tick, hosts))
      continue
    }

    is_guarded = has_guards and rng.chance(0.3)
    cue = if is_guarded { guarded_cue(edit rng, tick) } else { draw_cue(edit rng, tick, hosts) }
    if cue.event != :rollback or standing_releases(cues).size > 1 { cues.push(cue) }
  }

  var behaviors = Map<Text, Behavior>()
  for version in versions_in(cues) {
    behaviors[version] = Behavior {
      startup: rng.between(1, 5),
      drain: rng.between(1, 3),
      is_broken: rng.chance(0.3),
    }
  }

  conditions = Conditions {
    max_delay: rng.between(1, 4),
    loss: 30 * rng.below(2),
    repeats: 30 * rng.below(2),
  }

  Plan {
    limits: Limits { desired: rng.below(6), surge: rng.below(3), unavailable: rng.below(3) },
    hosts,
    capacity: rng.between(2, 9),
    environment: Environment { conditions, behaviors, timeout: rng.below(12) },
    patience: [0, 4, 500, 500][rng.below(4)],
    seed,
    cues,
  }
}

fn versions_in(cues: [Cue]) -> List<Text> {
  var versions: List<Text> = ["v1"]
  for cue in cues {
    if cue.event is :release(version, _) { versions.push_unique(version) }
  }

  versions
}

fn Plan.written(self) -> Text {
  Environment { conditions, behaviors, timeout } = @environment
  var text = """
    running v1
    replicas {@limits.desired}
    surge {@limits.surge}
    unavailable {@limits.unavailable}
    hosts {@hosts}
    capacity {@capacity}
    delay 1..{conditions.max_delay}
    loss {conditions.loss}%
    repeats {conditions.repeats}%
    timeout {timeout}
    patience {@patience}
    seed {@seed}
    """

  for version, behavior in behaviors {
    text.add("\nversion {version} startup {behavior.startup} drain {behavior.drain}")
    if behavior.is_broken { text.add(" broken") }
  }

  for cue in @cues { text.add("\nat {cue.tick} {cue.words}") }
  text
}

// The columns between the tick and the notes, once the first `played` cues have happened.
fn Plan.columns(self, cluster: Cluster, played: Size) -> Text {
  var limits = @limits
  for cue in @cues[..played] {
    if cue.event is :replicas(count) { limits.desired = count }
    if cue.event is :surge(count) { limits.surge = count }
    if cue.event is :unavailable(count) { limits.unavailable = count }
  }

  real = cluster.sites.flat_map(site => site.host.instances.values())
  ready = real.filter(instance => instance.status == :ready)
  tallies = versions_in(@cues).map(version => {
    all = real.count(instance => instance.version == version)
    if all == 0 {
      "."
    } else {
      "{ready.count(instance => instance.version == version)}/{all}"
    }
  })

  ledgers = cluster.controller.ledgers
  heard = ledgers.filter(ledger => not ledger.is_silent).flat_map(ledger => ledger.entries.values())
  known = heard.count(entry => entry.state == :ready)
  counted = ledgers.sum(ledger => ledger.entries.size)
  floor = max(limits.desired - limits.unavailable, 0)
  ceiling = limits.desired + limits.surge
  "{tallies.join(" ")} {ready.size} {known} {floor} {real.size} {counted} {ceiling}"
}

// Notes on the hosts that went silent or came back, and on what was decided and ordered.
fn news(before: Controller, after: Controller, actions: [Action]) -> List<Text> {
  var notes = List<Text>()
  for host, ledger in after.ledgers {
    was_silent = before.ledgers[host].is_silent
    if ledger.is_silent and not was_silent { notes.push("h{host + 1} is silent") }
    if was_silent and not ledger.is_silent { notes.push("h{host + 1} is back") }
  }

  for action in actions {
    times = actions.count(other => other == action)
    if action is :create(version) { notes.push_unique("create {times} {version}") }
    if action is :retire(version) { notes.push_unique("retire {times} {version}") }
    if action is :pass(version) { notes.push("{version} passed") }
    if action is :abort(version, :failed) { notes.push("abort {version} (failed)") }
    if action is :abort(version, :deadline) { notes.push("abort {version} (deadline)") }
    if action is :roll_back_to(version) { notes.push("rollback to {version}") }
  }

  notes
}

// The hosts that are closed, and those of them that have yet to be noted empty.
type Closings { closed: Set<Int> = Set(), unnoted: Set<Int> = Set() }

fn Closings.apply(edit self, event: Event) {
  if event is :close(host) and not @closed.has(host) {
    @closed.add(host)
    @unnoted.add(host)
  } else if event is :open(host) {
    _ = @closed.swap_remove(host)
    _ = @unnoted.swap_remove(host)
  }
}

fn Closings.news(edit self, cluster: Cluster) -> List<Text> {
  emptied =
    @unnoted.keys().sorted().filter(host => cluster.controller.ledgers[host].entries.is_empty())
  for host in emptied {
    expect cluster.sites[host].host.instances.is_empty()
    _ = @unnoted.swap_remove(host)
  }

  emptied.map(host => "h{host + 1} is empty")
}

// Whether a cluster at rest is done is judged here by the real hosts.
fn verdict_at_rest(cluster: Cluster, wanted: Str, closed: Set<Int> = Set()) -> Text {
  answering = cluster.sites.filter(site => site.host.is_up and not site.is_cut)
  real = answering.flat_map(site => site.host.instances.values())
  is_done = cluster.controller.counted() == real.size == cluster.controller.limits.desired
    and real.all(instance => instance.version == wanted and instance.status == :ready)
    and closed.all(host => cluster.sites[host].host.instances.is_empty())
  if is_done { "done" } else { "stalled" }
}

fn row_lines(cells: Str, take notes: List<Text>, verdict: Text?, cluster: Cluster) -> List<Text> {
  if verdict is some(word) { notes.push(word) }
  var lines: List<Text> = ["{cells} {notes.join(", ")}".trim()]
  if verdict == "stalled" {
    lines.append(reasons.in_fact(cluster).map(reason => "- {reason}"))
  }

  if verdict == "out of time" {
    lines.append(reasons.as_known(cluster.controller).map(reason => "- {reason}"))
  }

  lines
}

// The line on timeouts, if any, from all of a run's notes and the ticks that they were made in.
fn timeout_advice(log: [(Int, Text)], last_event: Int) -> Text? {
  var returns = 0
  for index, (_, note) in log {
    host = note.strip_suffix(" is back") else continue
    went_silent = log[..index].last_where(earlier => earlier.1 == "{host} is silent")
    if went_silent is some((tick, _)) and tick >= last_event { returns += 1 }
  }

  if returns == 0 { return none }
  times = if returns == 1 { "1 time" } else { "{returns} times" }
  "- hosts went silent and came back {times}, so a longer timeout may help"
}

// Returns the lines below the heading, the last verdict and the exit code.
fn Plan.replay(self) -> (List<Text>, Text, u8) {
  var cluster = Cluster("v1", @limits, @hosts, @capacity, @seed)
  loop {
    _ = cluster.tick(Environment { behaviors: @environment.behaviors })
    if cluster.is_at_rest(Environment {}) { break }
  }

  var last_columns = @columns(cluster, 0), last_verdict: Text? = verdict_at_rest(cluster, "v1")
  var lines = row_lines("start {last_columns}", [], last_verdict, cluster), played = 0
  var closings = Closings {}, log = List<(Int, Text)>()
  last_event = @cues.last()?.tick else 0
  last_tick = last_event + @patience
  for tick in 0..=last_tick {
    var notes = List<Text>()
    for cue in @cues.filter(cue => cue.tick == tick) {
      played += 1
      closings.apply(cue.event)
      cluster.apply(cue.event) catch NothingToRollBack(_) {
        notes.push("nothing to roll back")
        continue
      }

      notes.push(
        if cue.event == :rollback { "rollback to {@wanted(cluster, played)}" } else { cue.words }
      )
    }

    before = cluster.controller
    actions = cluster.tick(@environment)
    notes.append(news(before, cluster.controller, actions))
    notes.append(closings.news(cluster))
    for note in notes { log.push((tick, note)) }

    var verdict: Text? = if tick == last_tick { "out of time" } else { none }
    if cluster.is_at_rest(@environment) {
      verdict = verdict_at_rest(cluster, @wanted(cluster, played), closings.closed)
    }

    is_deadline_pending = cluster.controller.rollout.has_deadline()
    if is_deadline_pending and tick == last_tick { verdict = "out of time" }

    columns = @columns(cluster, played)
    is_verdict_news = verdict is not none and verdict != last_verdict
    if is_verdict_news or columns != last_columns or not notes.is_empty() {
      lines.append(row_lines("{tick} {columns}", notes, verdict, cluster))
      last_columns = columns
      last_verdict = verdict
    }

    if verdict == "out of time" and timeout_advice(log, last_event) is some(advice) {
      lines.push(advice)
    }

    if is_deadline_pending and tick < last_tick { continue }
    if played == @cues.size and verdict is some(final) {
      if final != "done" { return (lines, final, 1) }
      return (lines, final, if cluster.controller.is_backed_out { 4 } else { 0 })
    }
  }

  panic("the last tick always has a verdict")
}

// Where an abort lands is compared with a model in cluster.tests.
fn Plan.wanted(self, cluster: Cluster, played: Size) -> Text {
  if cluster.controller.has_ever_aborted { return cluster.controller.version }
  standing_releases(@cues[..played]).last() else panic("v1 is never rolled back")
}

// Returns the table's lines, with one space between columns, and how the run ended.
fn printed(text: Str) -> (List<Text>, Verdict) {
  parsed = scenario.parse(text)
  Run { rows, verdict } = run(parsed)
  output = timeline.format(parsed.versions, rows)
  (output.lines().map(line => line.words().list().join(" ")), verdict)
}

fn expect_replay(plan: Plan) {
  (lines, verdict) = printed(plan.written())
  heading = "tick {versions_in(plan.cues).join(" ")} ready known floor total counted ceiling"
  (expected_lines, note, exit_code) = plan.replay()
  expect lines[0] == heading
  expect lines[1..] == expected_lines
  expect verdict.note == note and verdict.exit_code == exit_code

  // However a run stops short, the last thing that it prints is a reason.
  expect lines[lines.size - 1].starts_with("- ") == (note != "done")
}

test "every printed row, verdict and reason is what a replay finds" (seed: u32) {
  expect_replay(Plan(seed, has_guards: each(false, true), has_closings: each(false, true)))
}

test "the same holds when hosts keep going silent, and time is short" (seed: u32) {
  var plan = Plan(seed, has_guards: each(false, true), has_closings: each(false, true))
  var rng = random.new(seed)
  plan.hosts += rng.below(10)
  plan.environment.conditions.loss = 70
  plan.environment.timeout = rng.below(3)
  plan.patience = rng.below(40)
  expect_replay(plan)
}

test "a second stall is reported, with its own reasons" {
  (lines, _) = printed("""
    running v1
    replicas 2
    version v2 broken
    version v3 broken
    at 1 release v2
    at 20 release v3
    """)

  expect lines.count(line => line.ends_with("stalled")) == 2
  expect lines.last_items(3).join("\n") == """
    - v3 has 1 instance not ready
    - can't create 1 more of v3: 3 counted, and the ceiling is 3
    - can't retire 2 old instances: 2 known ready, and the floor is 2
    """
}

test "a host that comes back doesn't start what was ordered under a higher ceiling" {
  (fault, remedy) = each(("cut", "heal"), ("crash", "restart"))
  Run { rows, verdict } = run(scenario.parse("""
    running v1
    replicas 2
    hosts 2
    at 1 {fault} h2
    at 1 replicas 40
    at 50 replicas 2
    at 100 {remedy} h2
    """))

  later = rows.filter(row => row.tick is some(tick) and tick >= 100)
  expect later.map(row => row.counts.versions[0].total).max() is some(most) and most <= 3
  expect verdict == :done
}

test "a wait that shrinks prints nothing, and keeps no run going" {
  healed = "running v1\nreplicas 3\nsurge 0\nat 10 cut h2\nat 30 heal h2\n"
  (lines, _) = printed(healed)
  expect lines.last() == "31 3/3 3 3 3 3 3 3 h2 is back, done"
  expect printed(healed + "at 2000 surge 0").0 == lines + ["2000 3/3 3 3 3 3 3 3 surge 0, done"]
}

test "a broken version's instance has failed once its startup is over" {
  (lines, _) = printed("""
    running v1
    replicas 1
    hosts 1
    version v1 startup 10 broken
    at 1 replicas 2
    at 5 replicas 1
    """)

  // The second instance was kept, so the stall waits for the end of its startup.
  expect lines.last_items(2).join("\n") == """
    13 0/1 0 0 1 1 1 2 stalled
    - v1 has 1 instance not ready
    """
}

test "a host that's opened and closed in one tick is noted empty again" {
  (lines, _) = printed("running v1\nreplicas 1\nat 1 close h2\nat 2 open h2\nat 2 close h2")
  expect lines.last() == "2 1/1 1 1 1 1 1 2 open h2, close h2, h2 is empty, done"
}

test "a host isn't noted empty while a late order could still start an instance there" {
  (lines, verdict) = printed("""
    running v1
    replicas 1
    hosts 2
    delay 5
    at 1 replicas 2
    at 2 close h2
    """)

  // The order to start arrives in tick 6 and the one to stop in 7. It's reported gone in 13.
  expect lines.filter(line => line.contains("is empty")) == ["13 2/2 2 1 2 2 2 3 h2 is empty"]
  expect verdict == :done
}

test "brief silences don't abort a good release with a long soak" {
  (lines, verdict) = printed("""
    running v1
    replicas 10
    hosts 10
    loss 60%
    at 1 release v2 soak 3600 deadline 50000
    """)

  expect verdict == :done and lines.any(line => line.contains("is silent"))
}

test "a healthy release that silences keep going points to the timeout, which mends it" {
  set_time_limit(120s)
  text = """
    running v1
    replicas 20
    hosts 10
    surge 10
    loss 60%
    version v2 drain 3600
    at 1 release v2
    seed 2
    """

  expect printed(text).0.last_items(3).join("\n") == """
    100001 . 20/25 20 20 20 25 25 30 out of time
    - waiting for hosts to confirm 5 orders
    - hosts went silent and came back 363 times, so a longer timeout may help
    """
  expect printed(text + "\ntimeout 30").0.last() == "42 . 20/20 20 20 20 20 20 30 done"
}

test "with no events, every silence that has ended is counted" {
  (lines, _) = printed("running v1\nreplicas 20\nhosts 20\nloss 70%\ntimeout 0\npatience 8")
  expect lines.sum(line => line.count("is back")) == 21
  expect lines.last() == "- hosts went silent and came back 21 times, so a longer timeout may help"
}
