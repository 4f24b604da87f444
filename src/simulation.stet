// Plays a scenario on a cluster, and keeps a row for each tick in which something happened.
import ./cluster { Cluster, Environment, NothingToRollBack }
import ./controller { Action, Controller }
import ./scenario { Scenario, Scheduled, host_name }
import ./stall { Silences }
import ./timeline { Counts, Row }

pub table Verdict | note: Str     | exit_code: u8 {
  done            | "done"        | 0
  backed_out      | "done"        | 4
  stalled         | "stalled"     | 1
  out_of_time     | "out of time" | 1
}

pub data Run { rows: List<Row>, verdict: Verdict }

// Deploys the first version by the usual rules, on a perfect network, before the clock starts.
fn warmed_up(scenario: Scenario) -> Cluster {
  environment = Environment { behaviors: scenario.environment.behaviors }
  var cluster =
    Cluster(scenario.versions[0], scenario.limits, scenario.hosts, scenario.capacity, scenario.seed)
  loop {
    _ = cluster.tick(environment)
    if cluster.is_at_rest(environment) { return cluster }
  }
}

fn describe_wave(actions: [Action]) -> List<Text> {
  var times = Map<Action, Int>()
  for action in actions { times.increment(action) }
  times.map((action, count) => match action {
    :create(version) => "create {count} {version}"
    :retire(version) => "retire {count} {version}"
    :pass(version) => "{version} passed"
    :abort(version, cause) => "abort {version} ({cause.name})"
    :roll_back_to(version) => "rollback to {version}"
  })
}

// Lets one tick pass, and returns notes on what the controller noticed and ordered.
fn tick_with_notes(
  edit cluster: Cluster,
  environment: Environment,
  tick: Int,
  edit silences: Silences,
) -> List<Text> {
  was_silent = cluster.controller.ledgers.map(ledger => ledger.is_silent)
  was_noted_empty = cluster.controller.ledgers.map(ledger => ledger.is_noted_empty)
  actions = cluster.tick(environment)

  var notes = List<Text>()
  for host, ledger in cluster.controller.ledgers {
    if ledger.is_silent == was_silent[host] { continue }
    silences.note_change(tick, host, ledger.is_silent)
    notes.push("{host_name(host)} {if ledger.is_silent { "is silent" } else { "is back" }}")
  }

  notes.append(describe_wave(actions))
  for host, ledger in cluster.controller.ledgers {
    if ledger.is_noted_empty and not was_noted_empty[host] {
      notes.push("{host_name(host)} is empty")
    }
  }

  notes
}

// Returns none while there's still something to wait for, other than a deadline.
fn verdict_on(cluster: Cluster, environment: Environment, is_last_tick: Bool = false) -> Verdict? {
  if is_last_tick and cluster.controller.rollout.has_deadline() { return :out_of_time }
  if not cluster.is_at_rest(environment) {
    return if is_last_tick { :out_of_time } else { none }
  }

  if not cluster.controller.is_done() { return :stalled }
  if cluster.controller.is_backed_out { :backed_out } else { :done }
}

fn with_verdict(
  take row: Row,
  verdict: Verdict?,
  controller: Controller,
  silences: Silences,
) -> Row {
  reached = verdict else return row
  row.notes.push(reached.note)
  if reached is :stalled | :out_of_time {
    row.reasons = stall.explain(controller, silences, is_out_of_time: reached == :out_of_time)
  }

  row
}

// Applies the event, and returns a note on it.
fn apply_with_note(edit cluster: Cluster, due: Scheduled) -> Text {
  cluster.apply(due.event) catch NothingToRollBack(_) {
    // Whoever wrote the scenario couldn't know that an abort would get there first.
    if cluster.controller.has_ever_aborted { return "nothing to roll back" }
    fail due.line.mistake("there's no release to roll back")
  }

  if due.event == :rollback { return "rollback to {cluster.controller.version}" }
  due.line.words[2..].join(" ")
}

// With no clock or other port to use, a run can only depend on its scenario and that one's seed.
pub fn run(scenario: Scenario) -> Run uses nothing {
  Scenario { environment, events, versions, .. } = scenario
  last_event = events.last()?.tick else 0
  last_tick = last_event + scenario.patience
  var cluster = warmed_up(scenario), silences = Silences(since: last_event)
  var shown = verdict_on(cluster, Environment {})  // what the latest row says
  start = Row { tick: none, counts: Counts.of(cluster, versions) }
  var rows: List<Row> = [with_verdict(start, shown, cluster.controller, silences)]
  var tick = 0, next_event = 0
  loop {
    var notes = List<Text>()
    while events.get(next_event) is some(due) and due.tick == tick {
      notes.push(apply_with_note(edit cluster, due))
      next_event += 1
    }

    notes.append(tick_with_notes(edit cluster, environment, tick, edit silences))
    counts = Counts.of(cluster, versions)
    verdict = verdict_on(cluster, environment, is_last_tick: tick == last_tick)
    is_new_verdict = verdict is not none and verdict != shown
    if is_new_verdict or not notes.is_empty() or counts != rows[rows.size - 1].counts {
      rows.push(with_verdict(Row { tick, counts, notes }, verdict, cluster.controller, silences))
      shown = verdict
    }

    has_more_to_come = next_event < events.size or cluster.controller.rollout.has_deadline()
    if verdict is some(final) and (tick == last_tick or not has_more_to_come) {
      return Run { rows, verdict: final }
    }

    tick += 1
  }
}
