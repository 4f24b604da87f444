// Random releases, resizes and faults on a bad network. The rules are checked on the hosts' real
// instances after every tick, with counts and limits that are worked out here.
import ./models/orders { Wave, placed_by }
import ./protocol { Status }
import ./models/reasons
import ./models/releases
import ./stall

const versions: List<Text> = ["quick", "slow", "broken"]

type Faults = no_faults | cuts | all

// In a flaky fleet, the timeout is so short for the loss that hosts keep going silent.
table Fleet | hosts: Size | capacity: Int | most_replicas: Int | least_loss: Int
    | timeouts: (Int, Int) {
  small   | 3  | 3 | 8  | 0  | (3, 20)
  cramped | 2  | 2 | 6  | 0  | (3, 20)
  flaky   | 12 | 3 | 16 | 40 | (0, 3)
}

// A cluster, and what the checks remember of its past.
type Trial {
  fleet: Fleet,
  cluster: Cluster,
  environment: Environment,
  rng: random.Rng,
  allowed: Int = 0,   // The ceiling, or an earlier and higher one that hasn't been worked off.
  promised: Int = 0,  // The floor, or as much of it as has been reached.
  gone: Set<(Int, Int)> = Set(),
  ceilings: List<Int> = [],    // one for each tick so far
  has_guards: Bool = false,    // If so, most releases are guarded.
  has_closings: Bool = false,  // If so, hosts are closed and opened too.
  closed: Set<Int> = Set(),
  model: releases.Model = releases.Model("quick"),
}

fn Trial.new(seed: Int, fleet: Fleet) -> Trial {
  var rng = random.new(seed)
  conditions = Conditions {
    max_delay: rng.between(1, 12),
    loss: fleet.least_loss + 20 * rng.below(3),
    repeats: 30 * rng.below(2),
  }

  behaviors: Map<Version, Behavior> = Map.of_pairs([
    ("quick", Behavior { startup: 1 }),
    ("slow", Behavior { startup: 7, drain: 5 }),
    ("broken", Behavior { is_broken: true }),
  ])

  desired = rng.between(0, fleet.most_replicas)
  limits = Limits { desired, surge: rng.below(4), unavailable: rng.below(4) }
  capacity: Int? = if rng.chance(0.5) { fleet.capacity } else { none }
  timeout = rng.between(fleet.timeouts.0, fleet.timeouts.1)
  Trial {
    fleet,
    cluster: Cluster("quick", limits, fleet.hosts, capacity, seed),
    environment: Environment { conditions, behaviors, timeout },
    rng,
  }
}

// How many instances fit on all the open hosts.
fn Trial.room(self) -> Int {
  open = @fleet.hosts - @closed.size
  if @cluster.controller.capacity is some(most) { most * open } else { Int.max_value() }
}

fn Trial.random_event(edit self, faults: Faults) -> Event {
  version = versions[@rng.below(versions.size)]
  host = @rng.below(@fleet.hosts)
  if @has_closings and @rng.chance(0.3) {
    return if @rng.chance(0.6) { :close(host) } else { :open(host) }
  }

  kinds = match faults {
    :no_faults => 6
    :cuts => 8
    :all => 12
  }

  match @rng.below(kinds) {
    0 | 1 if @has_guards and @rng.chance(0.7) => :release(version, releases.random_guard(edit @rng))
    0 | 1 => :release(version, none)
    2 => :rollback
    3 => :replicas(@rng.between(0, @fleet.most_replicas))
    4 => :surge(@rng.below(4))
    5 => :unavailable(@rng.below(4))
    6 => :cut(host)
    7 => :heal(host)
    8 => :crash(host)
    9 => :restart(host)
    10 => :fail(@rng.below(4), version)
    else => :recover(version)
  }
}

// Each real instance, by its host and id.
fn Cluster.instances(self) -> Map<(Int, Int), (Version, Status)> {
  var all = Map<(Int, Int), (Version, Status)>()
  for host, site in @sites {
    for id, instance in site.host.instances {
      all[(host, id)] = (instance.version, instance.status)
    }
  }

  all
}

// Every instance of the version that's counted.
fn Cluster.count_of(self, version: Str) -> Int {
  @controller.ledgers.sum(ledger => ledger.entries.count((_, entry) => entry.version == version))
}

fn Cluster.count_ready_old(self, version: Str) -> Int {
  @controller.known_ready() - releases.count_known(@controller.ledgers, version, :ready)
}

// The reasons that a stall would be given now.
fn explanation_of(controller: Controller) -> List<Text> {
  stall.explain(controller, stall.Silences(since: 0), is_out_of_time: false)
}

// Lets one tick pass, and compares its decisions with the model's. Returns the orders that follow.
fn Trial.modeled_tick(edit self) -> List<Action> {
  var heard = copy @cluster
  heard.hear_reports(@environment)
  desired = heard.controller.limits.desired
  decisions = @model.tick(heard.controller.ledgers, desired)
  actions = @cluster.tick(@environment)
  controller = @cluster.controller
  version = @model.version()
  expect actions.first_items(decisions.size) == decisions and controller.version == version
  expect controller.trial_size() == @model.canaries(desired)
  expect (controller.rollout.stage is :soaking(_)) == @model.is_soaking()
  expect controller.rollout.has_deadline() == @model.awaits_deadline()
  expect controller.has_ever_aborted == @model.has_aborted
  expect controller.is_backed_out == @model.was_set_by_abort

  if @model.canaries(desired) is some(canaries) {
    real = @cluster.instances().values().count(pair => pair.0 == version)
    expect real <= @cluster.count_of(version) <= max(heard.count_of(version), canaries)
    expect @cluster.count_ready_old(version)
      >= min(heard.count_ready_old(version), desired - canaries)
  }

  _ = heard.controller.judge()
  before = heard.controller
  var wave = Wave {
    before,
    closed: @closed,
    canaries: @model.canaries(desired),
    placed: placed_by(before),
  }

  expect actions[decisions.size..] == wave.order_all() and placed_by(controller) == wave.placed

  copy actions[decisions.size..]
}

// A closed host's ledger never grows, so once it has been found empty the host stays that way.
fn Trial.check_closed_hosts(self, counted_before: [Int]) {
  controller = @cluster.controller
  for host, ledger in controller.ledgers {
    expect ledger.is_closed == @closed.has(host)
    expect ledger.is_noted_empty == (@closed.has(host) and ledger.entries.is_empty())
    if not @closed.has(host) { continue }
    expect ledger.entries.size <= counted_before[host]
    if ledger.is_noted_empty or controller.is_done() {
      expect @cluster.sites[host].host.instances.is_empty()
    }
  }
}

fn Trial.checked_tick(edit self, event: Event?, faults: Faults) {
  before = @cluster.instances()
  counted_before = @cluster.controller.ledgers.map(ledger => ledger.entries.size)
  if event is some(happening) {
    @cluster.apply(happening) catch NothingToRollBack(_) {}
    @model.apply(happening)
    if happening is :close(host) { @closed.add(host) }
    if happening is :open(host) { _ = @closed.swap_remove(host) }
  }

  actions = if @has_guards or @has_closings { @modeled_tick() } else { @cluster.tick(@environment) }
  @check_closed_hosts(counted_before)
  after = @cluster.instances()
  controller = @cluster.controller
  Limits { desired, surge, unavailable } = controller.limits

  @allowed = max(desired + surge, min(@allowed, controller.counted()))
  expect after.size <= controller.counted() <= @allowed

  // An instance only starts if it fits under a ceiling that stood when its order could have been
  // sent, or since. Only those that have been retired don't count.
  @ceilings.push(desired + surge)
  if after.keys().any(key => not before.has(key)) {
    kept =
      after.keys().count(((host, id)) => controller.ledgers[host].entries[id].state != :retiring)
    recent = @ceilings.last_items(@environment.conditions.max_delay + 1)
    expect recent.any(ceiling => kept <= ceiling)
  }

  if controller.capacity is some(most) {
    expect @cluster.sites.all(site => site.host.instances.size <= most)
  }

  // If no instance fails or crashes, the floor holds for the real ready count too.
  @promised = min(desired - unavailable, max(@promised, controller.known_ready()))
  if faults != :all {
    expect after.values().count(pair => pair.1 == :ready) >= @promised
  }

  @gone.extend(before.keys().filter(key => not after.has(key)))
  expect not after.keys().any(key => @gone.has(key))
  explanation = explanation_of(controller)
  expect not explanation.is_empty() and explanation == reasons.as_known(controller)
  expect actions.all(action => action is :retire(_) or action == :create(controller.version))
}

fn Trial.stir(edit self, faults: Faults) {
  for _ in 0..200 {
    event: Event? = if @rng.chance(0.12) { @random_event(faults) } else { none }
    @checked_tick(event, faults)
  }
}

fn Trial.settle(edit self, faults: Faults) {
  for _ in 0..2000 {
    @checked_tick(none, faults)
    if @cluster.is_at_rest(@environment) { return }
  }

  panic("the cluster never came to rest")
}

// Brings back every host, and sets limits that allow a swap. Closed hosts stay so, unless all are.
fn Trial.mend(edit self, faults: Faults) {
  for host in 0..@fleet.hosts {
    @checked_tick(:heal(host), faults)
    @checked_tick(:restart(host), faults)
  }

  if @closed.size == @fleet.hosts { @checked_tick(:open(0), faults) }
  if @cluster.controller.limits.desired > @room() { @checked_tick(:replicas(@room()), faults) }

  limits = @cluster.controller.limits
  if limits.unavailable == 0 and limits.desired == @room() {
    @checked_tick(:unavailable(1), faults)
  } else if limits.surge + limits.unavailable == 0 {
    @checked_tick(:surge(1), faults)
  }
}

test "whatever came before, the last release finishes once the faults are mended" (
  seed: u32,
  faults: Faults,
  fleet: Fleet,
) {
  set_time_limit(120s)
  var trial = Trial(seed, fleet)
  trial.has_closings = each(false, true)
  trial.stir(faults)
  trial.mend(faults)

  limits = trial.cluster.controller.limits
  version = versions[trial.rng.below(2)]
  trial.checked_tick(:release(version, none), faults)
  trial.checked_tick(:recover(version), faults)
  trial.settle(faults)

  expect trial.cluster.controller.is_done()
  expect trial.cluster.instances().values() == List.filled(limits.desired, (version, Status.ready))
}

test "after any guarded releases, a good one passes and finishes, and a broken one is backed out" (
  seed: u32,
  faults: Faults,
  fleet: Fleet,
) {
  set_time_limit(120s)
  var trial = Trial(seed, fleet)
  trial.has_guards = true
  trial.has_closings = each(false, true)
  trial.stir(faults)
  trial.mend(faults)

  desired = trial.cluster.controller.limits.desired
  guard = Guard { ..releases.random_guard(edit trial.rng), deadline: none }
  for version in ["good", "broken"] {
    trial.checked_tick(:release(version, guard), faults)
    trial.settle(faults)
    expect trial.cluster.controller.is_done()
    expect trial.cluster.instances().values() == List.filled(desired, (Text("good"), Status.ready))
  }
}

// Brings a healthy service to rest, and begins a trial with a long soak. Returns the canary count
// and the soak.
fn Trial.begin_long_trial(edit self) -> (Int, Int) {
  @has_guards = true
  @checked_tick(:replicas(@rng.between(1, @fleet.most_replicas)), :no_faults)
  @mend(:no_faults)
  @settle(:no_faults)

  canary: Count = @rng.between(1, @cluster.controller.limits.desired)
  soak: Count = @rng.between(0, 60)
  @checked_tick(:release("good", Guard { canary, soak }), :no_faults)
  (canary, soak)
}

test "a long soak pauses, goes on and starts over as the model does" (seed: u32, fleet: Fleet) {
  set_time_limit(120s)
  var trial = Trial(seed, fleet)
  _ = trial.begin_long_trial()
  for _ in 0..200 {
    host = trial.rng.below(fleet.hosts)
    event: Event = match trial.rng.below(40) {
      0..=3 => :cut(host)
      4 => :crash(host)
      5 => :replicas(trial.rng.between(0, fleet.most_replicas))
      6..=19 => :restart(host)
      else => :heal(host)
    }

    trial.checked_tick(event, :all)
    if trial.cluster.controller.trial_size() is none { break }
  }
}

test "however often hosts go silent, canaries that stay ready are only watched for their soak" (
  seed: u32,
  fleet: Fleet,
) {
  set_time_limit(120s)
  var trial = Trial(seed, fleet)
  (canaries, soak) = trial.begin_long_trial()
  var watched = 0  // ticks that ended with all the canaries known to be ready
  for _ in 0..5000 {
    host = trial.rng.below(fleet.hosts)
    event: Event = if trial.rng.chance(0.1) { :cut(host) } else { :heal(host) }
    trial.checked_tick(event, :cuts)
    controller = trial.cluster.controller
    if releases.count_known(controller.ledgers, "good", :ready) >= canaries { watched += 1 }

    // The tick in which a soak begins isn't one of its ticks.
    expect (controller.trial_size() is none) == (watched == 1 + soak)
    if controller.trial_size() is none { return }
  }

  panic("the trial never passed")
}

test "closing hosts of a healthy service ends done whenever a release onto the others would" (
  seed: u32,
  fleet: Fleet,
) {
  set_time_limit(120s)
  var trial = Trial(seed, fleet)
  trial.has_closings = true
  trial.settle(:no_faults)
  for host in 0..fleet.hosts {
    if trial.rng.chance(0.4) { trial.checked_tick(:close(host), :no_faults) }
  }

  trial.settle(:no_faults)
  Controller { limits, capacity, .. } = trial.cluster.controller
  if trial.closed.size == fleet.hosts {
    // There's no fleet to compare with, since a scenario can't have 0 hosts.
    expect trial.cluster.controller.is_done() == (limits.desired == 0)
    return
  }

  var rival = Trial(seed, fleet)
  rival.cluster = Cluster("quick", limits, fleet.hosts - trial.closed.size, capacity, seed)
  rival.settle(:no_faults)
  rival.checked_tick(:release("slow", none), :no_faults)
  rival.settle(:no_faults)
  expect trial.cluster.controller.is_done() or not rival.cluster.controller.is_done()
}

test "the limits hold when they swing while hosts come and go" (seed: u32, fleet: Fleet) {
  var trial = Trial(seed, fleet)
  for _ in 0..4 {
    host = trial.rng.below(fleet.hosts)
    (fault, remedy) = if trial.rng.chance(0.5) {
      (Event.cut(host), Event.heal(host))
    } else {
      (Event.crash(host), Event.restart(host))
    }

    larger = Event.replicas(trial.rng.between(0, 2 * fleet.most_replicas))
    smaller = Event.replicas(trial.rng.between(0, fleet.most_replicas / 2))
    for event in [fault, larger, trial.random_event(:all), smaller, remedy] {
      trial.checked_tick(event, :all)
      for _ in 0..[0, 2, 25][trial.rng.below(3)] { trial.checked_tick(none, :all) }
    }
  }
}

test "a cluster that's at rest stays as it is, even with faults unmended" (seed: u32) {
  var trial = Trial(seed, :small)
  trial.has_closings = each(false, true)
  trial.stir(:all)

  // A long enough run of lost reports can always wake a cluster, so this makes one too unlikely.
  trial.environment.timeout = 40
  trial.settle(:all)
  instances = trial.cluster.instances()
  counted = trial.cluster.controller.counted()
  for _ in 0..30 {
    expect trial.cluster.tick(trial.environment).is_empty()
    expect trial.cluster.instances() == instances and trial.cluster.controller.counted() == counted
  }
}

// Lets a copy of the cluster run on for longer than any message takes.
fn Trial.expect_no_change(self) {
  var later = copy @cluster
  instances = later.instances()
  silences = later.controller.ledgers.map(ledger => ledger.is_silent)
  for _ in 0..2 * @environment.conditions.max_delay + 2 {
    expect later.tick(@environment).is_empty()
    expect later.instances() == instances
    expect later.controller.ledgers.map(ledger => ledger.is_silent) == silences
    expect later.is_at_rest(@environment)
  }
}

test "where nothing is left to luck, only an event wakes a cluster, whatever the timeout" (
  seed: u32,
) {
  var trial = Trial(seed, :small)
  trial.has_guards = each(false, true)
  delay = trial.environment.conditions.max_delay
  trial.environment.conditions = Conditions { min_delay: delay, max_delay: delay }
  trial.environment.timeout = trial.rng.between(0, delay + 10)
  for _ in 0..5 {
    host = trial.rng.below(trial.fleet.hosts)
    for event in [trial.random_event(:all), :cut(host), :heal(host)] {
      for tick in 0..trial.rng.between(1, 25) {
        trial.checked_tick(if tick == 0 { event } else { none }, :all)
        if trial.model.awaits_deadline() { continue }
        if trial.cluster.is_at_rest(trial.environment) { trial.expect_no_change() }
      }
    }
  }
}

// What a user would do about one reason. The ceiling and the floor are only where a stall shows,
// so there's nothing to do about those.
fn Trial.remedies(self, reason: Str) -> List<Event> {
  for host in 0..@fleet.hosts {
    if reason.starts_with("h{host + 1} is silent") { return [:heal(host), :restart(host)] }
  }

  if reason.ends_with("closed, full or silent") { return @closed.map(host => Event.open(host)) }
  if reason.ends_with("silent") {
    return List
      .filled_by(@fleet.hosts, host => host)
      .flat_map(host => [Event.heal(host), :restart(host)])
  }

  if reason.ends_with("not ready") { return [:release("quick", none), :recover("quick")] }
  if reason.starts_with("surge and unavailable") { return [:surge(1)] }
  if reason.ends_with("every host is full") { return [:replicas(@room() - 1)] }
  []
}

test "a stall's reasons are true of the real hosts, and mending just those ends it" (
  seed: u32,
  fleet: Fleet,
) {
  set_time_limit(120s)
  var trial = Trial(seed, fleet)
  trial.has_guards = each(false, true)
  trial.has_closings = each(false, true)
  trial.stir(:all)
  trial.settle(:all)

  // Mending one cause can bring the next to light.
  for _ in 0..8 {
    if trial.cluster.controller.is_done() { break }
    explanation = explanation_of(trial.cluster.controller)
    expect explanation == reasons.in_fact(trial.cluster)
    for event in explanation.flat_map(reason => trial.remedies(reason)) {
      trial.checked_tick(event, :all)
    }

    trial.settle(:all)
  }

  expect trial.cluster.controller.is_done()
}

fn arriving<T: Copy>(channel: Channel<T>) -> List<T> {
  channel.packets.filter(packet => packet.ticks_left == 1).map(packet => packet.message)
}

test "every message is acted on in the tick that it arrives, however many come at once" (
  seed: u32,
) {
  var trial = Trial(seed, :small)
  for _ in 0..100 {
    before = copy trial.cluster
    trial.checked_tick(none, :no_faults)
    for index, site in before.sites {
      ledger = trial.cluster.controller.ledgers[index]
      known = before.controller.ledgers[index].revision
      news = arriving(site.reports).map(report => report.revision).filter(number => number >= known)
      expect ledger.revision == (news.max() else known)
      expect (ledger.quiet_ticks == 0) == not news.is_empty()

      host = trial.cluster.sites[index].host
      for orders in arriving(site.orders) {
        expect host.next_id >= orders.next_id
        expect host.instances.all((id, instance) => {
          id >= orders.next_id or orders.wanted.has(id) or instance.status == :stopping
        })
      }
    }

    if trial.rng.chance(0.2) {
      trial.checked_tick(trial.random_event(:no_faults), :no_faults)
    }
  }
}

// A plain model of when a host is silent, which goes by the ticks at which its reports arrive.
type Watch { usual_wait: Int, wait: Int, last_report: Int = 0, last_late_report: Int = 0 }

fn Watch.is_silent_at(self, tick: Int) -> Bool { tick - @last_report >= @wait }

fn Watch.note_report(edit self, tick: Int) {
  if @is_silent_at(tick - 1) { @wait *= 2 }
  if tick - @last_report > @usual_wait {
    @last_late_report = tick
  } else if tick - @last_late_report >= 1000 {
    @wait = @usual_wait
  }

  @last_report = tick
}

test "a host is silent just when the times of its reports say so, over a long run" (seed: u32) {
  set_time_limit(120s)
  var rng = random.new(seed), tick = 0
  var cluster = Cluster("v1", Limits { desired: 1, surge: 0, unavailable: 0 }, 1, none, seed)
  timeout = rng.below(8)
  var watch = Watch { usual_wait: timeout + 1, wait: timeout + 1 }
  rough = Conditions { max_delay: 6, loss: 20, repeats: 30 }
  for _ in 0..6 {
    conditions = if rng.chance(0.3) { rough } else { Conditions {} }

    // These lengths are near those that make a report late, a host silent or a wait shrink.
    ticks_cut = [watch.usual_wait, watch.wait][rng.below(2)] + rng.between(-3, 3)
    ticks_healed = [10, 500, 1000, 1000][rng.below(4)] + rng.below(5)
    for (event, ticks) in [(Event.cut(0), ticks_cut), (Event.heal(0), ticks_healed)] {
      cluster.apply(event)
      for _ in 0..ticks {
        // The host has to keep changing, or no report would be out of date.
        cluster.apply(:replicas(rng.below(2)))
        tick += 1
        known = cluster.controller.ledgers[0].revision
        if arriving(cluster.sites[0].reports).any(report => report.revision >= known) {
          watch.note_report(tick)
        }

        _ = cluster.tick(Environment { conditions, timeout })
        expect cluster.controller.ledgers[0].is_silent == watch.is_silent_at(tick)
      }
    }
  }
}

test "orders and reports both cross the network that was asked for" {
  conditions = Conditions { min_delay: 1000, max_delay: 1000, loss: 50, repeats: 50 }
  var cluster = Cluster("v1", Limits { desired: 1, surge: 0, unavailable: 0 }, 1, none, 1)
  for _ in 0..1000 { _ = cluster.tick(Environment { conditions, timeout: 2000 }) }

  // One was sent each way in every tick, and none has arrived yet.
  expect 660 < cluster.sites[0].orders.packets.size < 840
  expect 660 < cluster.sites[0].reports.packets.size < 840
  expect not cluster.controller.ledgers[0].is_silent
}

test "very late reports cause no extra instances" {
  environment = Environment { conditions: Conditions { min_delay: 50, max_delay: 50 } }
  var cluster = Cluster("v1", Limits { desired: 5, surge: 3, unavailable: 0 }, 2, none, 1)
  var created = 0
  for _ in 0..200 {
    created += cluster.tick(Environment { ..environment, timeout: 60 }).size
  }

  expect created == 5 and cluster.instances().size == 5 and cluster.controller.is_done()
}

// Starts one instance, with messages that take 5 ticks. Cuts its host off and heals it at once, and
// counts the ticks from then until the condition holds.
fn ticks_after_cut(cut_at: Int, has_arrived: fn(Cluster) -> Bool) -> Int {
  environment = Environment { conditions: Conditions { min_delay: 5, max_delay: 5 }, timeout: 60 }
  var cluster = Cluster("v1", Limits { desired: 1, surge: 0, unavailable: 0 }, 1, none, 1)
  for _ in 0..cut_at { _ = cluster.tick(environment) }
  cluster.apply(:cut(0))
  cluster.apply(:heal(0))

  var ticks = 0
  while not has_arrived(cluster) {
    _ = cluster.tick(environment)
    ticks += 1
  }

  ticks
}

test "a cut loses the messages on their way in both directions, even if it's healed at once" {
  // Each message was due in 2 ticks. The next one is sent in 1, and takes 5 more.
  expect ticks_after_cut(4, cluster => cluster.instances().size == 1) == 6
  expect ticks_after_cut(12, cluster => cluster.controller.known_ready() == 1) == 6
}

test "a healed host is at rest just if its next report can come in time" {
  environment = Environment { conditions: Conditions { min_delay: 5, max_delay: 5 }, timeout: 8 }
  var cluster = Cluster("v1", Limits { desired: 0, surge: 0, unavailable: 0 }, 1, none, 1)
  for _ in 0..20 { _ = cluster.tick(environment) }
  ticks_cut = each(0..8)
  cluster.apply(:cut(0))
  for _ in 0..ticks_cut { _ = cluster.tick(environment) }
  cluster.apply(:heal(0))
  _ = cluster.tick(environment)

  // There's no report for as long as the cut lasted, and for 5 ticks more.
  expect cluster.is_at_rest(environment) == (ticks_cut + 5 <= 8)
}

test "a crashed host isn't at rest while its last report is on its way" {
  environment = Environment { conditions: Conditions { min_delay: 9, max_delay: 9 }, timeout: 2 }
  var cluster = Cluster("v1", Limits { desired: 0, surge: 0, unavailable: 0 }, 1, none, 1)
  _ = cluster.tick(environment)
  cluster.apply(:crash(0))

  // It goes silent, is brought back by that report in the 9th tick, and is silent again 6 later.
  for tick in 1..=15 {
    _ = cluster.tick(environment)
    expect cluster.is_at_rest(environment) == (tick == 15)
  }
}
