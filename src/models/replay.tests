// A plain model of a run's table. It drives a cluster by hand, records every tick, and then works
// out from that record what's printed.
import ../cluster { Cluster, Environment, Event, NothingToRollBack }
import ../controller { Action, Controller }
import ../plans { Cue, Plan, standing_releases, versions_in }
import ./reasons

// How things stood at the end of a tick, or at the start if it has none.
data Frame { tick: Int?, columns: Text, notes: List<Text>, verdict: Text?, reasons: List<Text> }

type Replay {
  plan: Plan,
  cluster: Cluster,
  played: List<Cue> = [],
  closings: Closings = Closings {},
  frames: List<Frame> = [],
}

// The lines below the heading, the last verdict and the exit code.
pub data Expected { lines: List<Text>, verdict: Text, exit_code: u8 }

pub fn expected_of(plan: Plan) -> Expected {
  var replay = Replay { plan, cluster: warmed_up(plan) }
  replay.record(none, [], replay.verdict_at_rest())
  last_event = plan.cues.last()?.tick else 0
  last_tick = last_event + plan.patience
  for tick in 0..=last_tick {
    notes = replay.play_events(tick) + replay.play_tick()
    verdict = replay.verdict(is_last_tick: tick == last_tick)
    replay.record(tick, notes, verdict)

    has_more_to_come = tick < last_event or replay.cluster.controller.rollout.has_deadline()
    if verdict is some(final) and (tick == last_tick or not has_more_to_come) {
      lines = table_of(replay.frames) + timeout_advice(replay.frames, last_event, final)
      return Expected { lines, verdict: final, exit_code: replay.exit_code(final) }
    }
  }

  panic("the last tick always has a verdict")
}

// Playing

fn warmed_up(plan: Plan) -> Cluster {
  var cluster = Cluster("v1", plan.limits, plan.hosts, plan.capacity, plan.seed)
  loop {
    _ = cluster.tick(Environment { behaviors: plan.environment.behaviors })
    if cluster.is_at_rest(Environment {}) { return cluster }
  }
}

// Returns a note on each event.
fn Replay.play_events(edit self, tick: Int) -> List<Text> {
  var notes = List<Text>()
  due = @plan.cues.filter(cue => cue.tick == tick)
  for cue in due { notes.push(@play_event(cue)) }
  notes
}

fn Replay.play_event(edit self, cue: Cue) -> Text {
  @played.push(cue)
  @closings.apply(cue.event)
  @cluster.apply(cue.event) catch NothingToRollBack(_) { return "nothing to roll back" }
  if cue.event == :rollback { "rollback to {@wanted()}" } else { cue.words }
}

// Returns the tick's own notes.
fn Replay.play_tick(edit self) -> List<Text> {
  before = @cluster.controller
  actions = @cluster.tick(@plan.environment)
  news(before, @cluster.controller, actions) + @closings.news(@cluster)
}

// Notes on the hosts that went silent or came back, and on what was decided and ordered.
fn news(before: Controller, after: Controller, actions: [Action]) -> List<Text> {
  var notes = List<Text>()
  for host, ledger in after.ledgers {
    was_silent = before.ledgers[host].is_silent
    if ledger.is_silent and not was_silent { notes.push("h{host + 1} is silent") }
    if was_silent and not ledger.is_silent { notes.push("h{host + 1} is back") }
  }

  for action in actions {
    times = actions.count(other => other == action)
    if action is :create(version) { notes.push_unique("create {times} {version}") }
    if action is :retire(version) { notes.push_unique("retire {times} {version}") }
    if action is :pass(version) { notes.push("{version} passed") }
    if action is :abort(version, :failed) { notes.push("abort {version} (failed)") }
    if action is :abort(version, :deadline) { notes.push("abort {version} (deadline)") }
    if action is :roll_back_to(version) { notes.push("rollback to {version}") }
  }

  notes
}

// The hosts that are closed, and those of them that have yet to be noted empty.
type Closings { closed: Set<Int> = Set(), unnoted: Set<Int> = Set() }

fn Closings.apply(edit self, event: Event) {
  if event is :close(host) and not @closed.has(host) {
    @closed.add(host)
    @unnoted.add(host)
  } else if event is :open(host) {
    _ = @closed.swap_remove(host)
    _ = @unnoted.swap_remove(host)
  }
}

fn Closings.news(edit self, cluster: Cluster) -> List<Text> {
  emptied =
    @unnoted.keys().sorted().filter(host => cluster.controller.ledgers[host].entries.is_empty())
  for host in emptied {
    expect cluster.sites[host].host.instances.is_empty()
    _ = @unnoted.swap_remove(host)
  }

  emptied.map(host => "h{host + 1} is empty")
}

// Recording

fn Replay.record(edit self, tick: Int?, notes: [Text], verdict: Text?) {
  frame = Frame { tick, columns: @columns(), notes, verdict, reasons: @reasons_for(verdict) }
  @frames.push(frame)
}

// The columns between the tick and the notes.
fn Replay.columns(self) -> Text {
  var limits = @plan.limits
  for cue in @played {
    if cue.event is :replicas(count) { limits.desired = count }
    if cue.event is :surge(count) { limits.surge = count }
    if cue.event is :unavailable(count) { limits.unavailable = count }
  }

  real = @cluster.sites.flat_map(site => site.host.instances.values())
  ready = real.filter(instance => instance.status == :ready)
  tallies = versions_in(@plan.cues).map(version => {
    all = real.count(instance => instance.version == version)
    if all == 0 {
      "."
    } else {
      "{ready.count(instance => instance.version == version)}/{all}"
    }
  })

  ledgers = @cluster.controller.ledgers
  heard = ledgers.filter(ledger => not ledger.is_silent).flat_map(ledger => ledger.entries.values())
  known = heard.count(entry => entry.state == :ready)
  counted = ledgers.sum(ledger => ledger.entries.size)
  floor = max(limits.desired - limits.unavailable, 0)
  ceiling = limits.desired + limits.surge
  "{tallies.join(" ")} {ready.size} {known} {floor} {real.size} {counted} {ceiling}"
}

// Where an abort lands is compared with the model in releases.tests.
fn Replay.wanted(self) -> Text {
  if @cluster.controller.has_ever_aborted { return @cluster.controller.version }
  standing_releases(@played).last() else panic("v1 is never rolled back")
}

fn Replay.verdict(self, is_last_tick: Bool) -> Text? {
  if is_last_tick and @cluster.controller.rollout.has_deadline() { return "out of time" }
  if @cluster.is_at_rest(@plan.environment) { return @verdict_at_rest() }
  if is_last_tick { "out of time" } else { none }
}

// Whether a cluster at rest is done is decided here by the real hosts.
fn Replay.verdict_at_rest(self) -> Text {
  answering = @cluster.sites.filter(site => site.host.is_up and not site.is_cut)
  real = answering.flat_map(site => site.host.instances.values())
  is_done = @cluster.controller.counted() == real.size == @cluster.controller.limits.desired
    and real.all(instance => instance.version == @wanted() and instance.status == :ready)
    and @closings.closed.all(host => @cluster.sites[host].host.instances.is_empty())
  if is_done { "done" } else { "stalled" }
}

fn Replay.reasons_for(self, verdict: Text?) -> List<Text> {
  if verdict == "stalled" { return reasons.in_fact(@cluster) }
  if verdict == "out of time" { reasons.as_known(@cluster.controller) } else { [] }
}

fn Replay.exit_code(self, verdict: Str) -> u8 {
  if verdict != "done" { 1 } else if @cluster.controller.is_backed_out { 4 } else { 0 }
}

// Printing

// A frame is printed if it has a note, or its counts or its verdict are new.
fn table_of(frames: [Frame]) -> List<Text> {
  var printed: List<Frame> = [frames[0]]
  for frame in frames[1..] {
    last = printed[printed.size - 1]
    is_verdict_new = frame.verdict is not none and frame.verdict != last.verdict
    if is_verdict_new or frame.columns != last.columns or not frame.notes.is_empty() {
      printed.push(frame)
    }
  }

  printed.flat_map(frame => frame.lines())
}

fn Frame.lines(self) -> List<Text> {
  label = if @tick is some(tick) { "{tick}" } else { "start" }
  var notes = copy @notes
  if @verdict is some(word) { notes.push(word) }
  row: List<Text> = ["{label} {@columns} {notes.join(", ")}".trim()]
  row + @reasons.map(reason => "- {reason}")
}

// Counts each `is back` that has its `is silent` in the last event's tick or later.
fn timeout_advice(frames: [Frame], last_event: Int, verdict: Str) -> List<Text> {
  recent = frames.filter(frame => frame.tick is some(tick) and tick >= last_event)
  notes = recent.flat_map(frame => frame.notes)
  var returns = 0
  for index, note in notes {
    host = note.strip_suffix(" is back") else continue
    if notes[..index].has("{host} is silent") { returns += 1 }
  }

  if verdict != "out of time" or returns == 0 { return [] }
  times = if returns == 1 { "1 time" } else { "{returns} times" }
  ["- hosts went silent and came back {times}, so a longer timeout may help"]
}
