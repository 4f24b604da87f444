// A test rig for a cluster on a bad network. After every tick, whatever events were drawn, it
// compares the controller with the plain models, and checks the rules on the hosts' real instances,
// with counts and limits that are worked out here.
import random
import ./cluster { Cluster, Environment, Event, NothingToRollBack, after_reports }
import ./controller { Action, Controller }
import ./host { Behavior }
import ./limits { Limits }
import ./models/orders { Wave, placed_by }
import ./models/reasons
import ./models/releases
import ./network { Conditions }
import ./protocol { Status, Version }
import ./stall { Silences }

pub const versions: List<Text> = ["quick", "slow", "broken"]

pub type Faults = no_faults | cuts | all

// Which random events are drawn, besides releases, rollbacks and changes to the limits.
pub data Mix {
  faults: Faults = :all,
  has_guards: Bool = false,    // If so, most releases are guarded.
  has_closings: Bool = false,  // If so, hosts are closed and opened too.
}

// In a flaky fleet, the timeout is so short for the loss that hosts keep going silent.
pub table Fleet | hosts: Size | capacity: Int | most_replicas: Int | least_loss: Int
    | timeouts: (Int, Int) {
  small   | 3  | 3 | 8  | 0  | (3, 20)
  cramped | 2  | 2 | 6  | 0  | (3, 20)
  flaky   | 12 | 3 | 16 | 40 | (0, 3)
}

// Each real instance, by its host and id.
pub type Instances = Map<(Int, Int), (Version, Status)>

pub data Rig {
  fleet: Fleet,
  mix: Mix,
  cluster: Cluster,
  environment: Environment,
  rng: random.Rng,
  model: releases.Model = releases.Model("quick"),
  closed: Set<Int> = Set(),
  past: Past = Past {},
}

// What the checks remember from tick to tick.
pub data Past {
  instances: Instances = Map(),  // as the last tick left them
  gone: Set<(Int, Int)> = Set(),
  ceilings: List<Int> = [],  // one for each tick so far
  allowed: Int = 0,  // The ceiling, or an earlier and higher one that hasn't been worked off.
  promised: Int = 0,  // The floor, or as much of it as has been reached.
  is_harmed: Bool = false,  // There has been a `crash` or a `fail` event.
}

pub fn Rig.new(seed: Int, fleet: Fleet, mix: Mix = Mix {}) -> Rig {
  var rng = random.new(seed)
  conditions = Conditions {
    max_delay: rng.between(1, 12),
    loss: fleet.least_loss + 20 * rng.below(3),
    repeats: 30 * rng.below(2),
  }

  behaviors: Map<Version, Behavior> = Map.of_pairs([
    ("quick", Behavior { startup: 1 }),
    ("slow", Behavior { startup: 7, drain: 5 }),
    ("broken", Behavior { is_broken: true }),
  ])

  desired = rng.between(0, fleet.most_replicas)
  limits = Limits { desired, surge: rng.below(4), unavailable: rng.below(4) }
  capacity: Int? = if rng.chance(0.5) { fleet.capacity } else { none }
  timeout = rng.between(fleet.timeouts.0, fleet.timeouts.1)
  Rig {
    fleet,
    mix,
    cluster: Cluster("quick", limits, fleet.hosts, capacity, seed),
    environment: Environment { conditions, behaviors, timeout },
    rng,
  }
}

// How many instances fit on all the open hosts.
pub fn Rig.room(self) -> Int {
  open = @fleet.hosts - @closed.size
  if @cluster.controller.capacity is some(most) { most * open } else { Int.max_value() }
}

pub fn instances_of(cluster: Cluster) -> Instances {
  var all: Instances = Map()
  for host, site in cluster.sites {
    for id, instance in site.host.instances {
      all[(host, id)] = (instance.version, instance.status)
    }
  }

  all
}

// The reasons that a stall would be given now.
pub fn Rig.explanation(self) -> List<Text> {
  stall.explain(@cluster.controller, Silences(since: 0), is_out_of_time: false)
}

// Driving

pub fn Rig.random_event(edit self) -> Event {
  version = versions[@rng.below(versions.size)]
  host = @rng.below(@fleet.hosts)
  if @mix.has_closings and @rng.chance(0.3) {
    return if @rng.chance(0.6) { :close(host) } else { :open(host) }
  }

  kinds = match @mix.faults {
    :no_faults => 6
    :cuts => 8
    :all => 12
  }

  match @rng.below(kinds) {
    0 | 1 if @mix.has_guards and @rng.chance(0.7) =>
      :release(version, releases.random_guard(edit @rng))
    0 | 1 => :release(version, none)
    2 => :rollback
    3 => :replicas(@rng.between(0, @fleet.most_replicas))
    4 => :surge(@rng.below(4))
    5 => :unavailable(@rng.below(4))
    6 => :cut(host)
    7 => :heal(host)
    8 => :crash(host)
    9 => :restart(host)
    10 => :fail(@rng.below(4), version)
    else => :recover(version)
  }
}

// Applies the event, and lets one tick pass.
pub fn Rig.play(edit self, event: Event) {
  @cluster.apply(event) catch NothingToRollBack(_) {}
  @model.apply(event)
  if event is :close(host) { @closed.add(host) }
  if event is :open(host) { _ = @closed.swap_remove(host) }
  if event is :crash(_) | :fail(_, _) { @past.is_harmed = true }
  @tick()
}

pub fn Rig.tick(edit self) {
  counted_before = @cluster.controller.ledgers.map(ledger => ledger.entries.size)
  heard = after_reports(@cluster, @environment)
  decisions = @model.tick(heard.ledgers, heard.limits.desired)
  actions = @cluster.tick(@environment)
  real = instances_of(@cluster)

  @check_decisions(actions.first_items(decisions.size), decisions)
  @check_orders(actions[decisions.size..], heard)
  @check_reasons()
  @check_canaries(real, heard)
  @check_closed_hosts(counted_before)
  @check_ceiling(real)
  @check_starts(real)
  @check_capacity()
  @check_floor(real)
  @check_none_come_back(real)
  @past.instances = real
}

// Plays 200 ticks, with random events in some of them.
pub fn Rig.stir(edit self) {
  for _ in 0..200 {
    if @rng.chance(0.12) { @play(@random_event()) } else { @tick() }
  }
}

pub fn Rig.settle(edit self) {
  for _ in 0..2000 {
    @tick()
    if @cluster.is_at_rest(@environment) { return }
  }

  panic("the cluster never came to rest")
}

// Brings back every host, and sets limits that allow a swap. Closed hosts stay so, unless all are.
pub fn Rig.mend(edit self) {
  for host in 0..@fleet.hosts {
    @play(:heal(host))
    @play(:restart(host))
  }

  if @closed.size == @fleet.hosts { @play(:open(0)) }
  if @cluster.controller.limits.desired > @room() { @play(:replicas(@room())) }

  limits = @cluster.controller.limits
  if limits.unavailable == 0 and limits.desired == @room() {
    @play(:unavailable(1))
  } else if limits.surge + limits.unavailable == 0 {
    @play(:surge(1))
  }
}

// Comparing with the models. `heard` is the controller after the tick's reports, and nothing more.

fn Rig.canaries(self) -> Int? { @model.canaries(@cluster.controller.limits.desired) }

fn Rig.check_decisions(self, made: [Action], expected: [Action]) {
  controller = @cluster.controller
  expect made == expected and controller.version == @model.version()
  expect controller.trial_size() == @canaries()
  expect (controller.rollout.stage is :soaking(_)) == @model.is_soaking()
  expect controller.rollout.has_deadline() == @model.awaits_deadline()
  expect controller.has_ever_aborted == @model.has_aborted
  expect controller.is_backed_out == @model.was_set_by_abort
}

fn Rig.check_orders(self, orders: [Action], heard: Controller) {
  var before = copy heard
  _ = before.judge()
  var wave = Wave { before, closed: @closed, canaries: @canaries(), placed: placed_by(before) }
  controller = @cluster.controller
  expect orders == wave.order_all() and placed_by(controller) == wave.placed
  expect orders.all(order => order is :retire(_) or order == :create(controller.version))
}

fn Rig.check_reasons(self) {
  explanation = @explanation()
  expect not explanation.is_empty() and explanation == reasons.as_known(@cluster.controller)
}

// Checking the rules

fn counted_of(controller: Controller, version: Str) -> Int {
  controller.ledgers.sum(ledger => ledger.entries.count((_, entry) => entry.version == version))
}

fn known_ready_old(controller: Controller, version: Str) -> Int {
  controller.known_ready() - releases.count_known(controller.ledgers, version, :ready)
}

// A trial creates no more than its canaries, and displaces no more old instances than that.
fn Rig.check_canaries(self, real: Instances, heard: Controller) {
  canaries = @canaries() else return
  controller = @cluster.controller
  version = @model.version()
  expect real.values().count(pair => pair.0 == version)
    <= counted_of(controller, version)
    <= max(counted_of(heard, version), canaries)
  expect known_ready_old(controller, version)
    >= min(known_ready_old(heard, version), heard.limits.desired - canaries)
}

// A closed host's ledger never grows, so once it has been found empty the host stays that way.
fn Rig.check_closed_hosts(self, counted_before: [Int]) {
  controller = @cluster.controller
  for host, ledger in controller.ledgers {
    expect ledger.is_closed == @closed.has(host)
    expect ledger.is_noted_empty == (@closed.has(host) and ledger.entries.is_empty())
    if not @closed.has(host) { continue }
    expect ledger.entries.size <= counted_before[host]
    if ledger.is_noted_empty or controller.is_done() {
      expect @cluster.sites[host].host.instances.is_empty()
    }
  }
}

fn Rig.check_ceiling(edit self, real: Instances) {
  controller = @cluster.controller
  ceiling = controller.limits.desired + controller.limits.surge
  @past.allowed = max(ceiling, min(@past.allowed, controller.counted()))
  expect real.size <= controller.counted() <= @past.allowed
}

// An instance only starts if it fits under a ceiling that stood when its order could have been
// sent, or since. Only those that have been retired don't count.
fn Rig.check_starts(edit self, real: Instances) {
  Controller { limits, ledgers, .. } = @cluster.controller
  @past.ceilings.push(limits.desired + limits.surge)
  if real.keys().all(key => @past.instances.has(key)) { return }
  kept = real.keys().count(((host, id)) => ledgers[host].entries[id].state != :retiring)
  recent = @past.ceilings.last_items(@environment.conditions.max_delay + 1)
  expect recent.any(ceiling => kept <= ceiling)
}

fn Rig.check_capacity(self) {
  most = @cluster.controller.capacity else return
  expect @cluster.sites.all(site => site.host.instances.size <= most)
}

// Until an instance fails or a host crashes, the floor holds for the real ready count too.
fn Rig.check_floor(edit self, real: Instances) {
  if @past.is_harmed { return }
  controller = @cluster.controller
  floor = controller.limits.desired - controller.limits.unavailable
  @past.promised = min(floor, max(@past.promised, controller.known_ready()))
  expect real.values().count(pair => pair.1 == :ready) >= @past.promised
}

fn Rig.check_none_come_back(edit self, real: Instances) {
  @past.gone.extend(@past.instances.keys().filter(key => not real.has(key)))
  expect not real.keys().any(key => @past.gone.has(key))
}
