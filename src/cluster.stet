// The controller and its hosts, joined by the simulated network.
import random
import ./controller { Action, Controller, Count, Limits }
import ./host { Behavior, Host }
import ./ledger { Ledger }
import ./network { Channel, Conditions }
import ./protocol { Orders, Report, Version }

// The parts of a simulation that stay the same from tick to tick.
pub data Environment {
  conditions: Conditions = Conditions {},
  behaviors: Map<Version, Behavior> = Map(),
  timeout: Int = 10,  // ticks with no report before a host counts as silent
}

// What the user does, and what goes wrong. Hosts are numbered from 0.
pub type Event =
  | release(Version)
  | rollback
  | replicas(Count)
  | surge(Count)
  | unavailable(Count)
  | cut(Size)
  | heal(Size)
  | crash(Size)
  | restart(Size)
  | sicken(Count, Version)
  | recover(Version)

pub type NothingToRollBack {}

// A host, and its connection to the controller.
pub data Site {
  host: Host = Host(),
  orders: Channel<Orders> = Channel {},
  reports: Channel<Report> = Channel {},
  is_cut: Bool = false,
}

// Lets one tick pass on the host and its connection, and returns the reports that arrive.
fn Site.tick(edit self, environment: Environment, edit rng: random.Rng) -> List<Report> {
  @host.tick(environment.behaviors)
  for orders in @orders.tick() { @host.obey(orders) }

  arrived = @reports.tick()
  if @host.is_up and not @is_cut {
    @reports.send(@host.report(), environment.conditions.draw_delays(edit rng))
  }

  arrived
}

fn Site.send_orders(edit self, ledger: Ledger, conditions: Conditions, edit rng: random.Rng) {
  if ledger.is_waiting() and not @is_cut {
    @orders.send(ledger.orders(), conditions.draw_delays(edit rng))
  }
}

fn Site.cut(edit self) {
  @is_cut = true
  @orders.packets.clear()
  @reports.packets.clear()
}

// Whether the host has stopped changing, and its ledger has all the news that it will get.
fn Site.is_at_rest(self, ledger: Ledger, conditions: Conditions) -> Bool {
  if not @host.is_idle() { return false }
  if @is_cut or not @host.is_up or conditions.loss == 100 {
    return ledger.is_silent and @reports.packets.is_empty()
  }

  ledger.revision == @host.revision and not ledger.is_silent and not ledger.is_waiting()
}

pub type Cluster {
  pub readonly controller: Controller,
  pub readonly sites: List<Site>,
  rng: random.Rng,
}

pub fn Cluster.new(
  version: Str,
  limits: Limits,
  hosts: Size,
  capacity: Int?,
  seed: Int,
) -> Cluster {
  Cluster {
    controller: Controller(version, limits, hosts, capacity),
    sites: List.filled(hosts, Site {}),
    rng: random.new(seed),
  }
}

// Lets one tick pass everywhere, and returns what the controller ordered.
pub fn Cluster.tick(edit self, environment: Environment) -> List<Action> {
  @controller.tick(environment.timeout)
  for host in 0..@sites.size {
    for report in @sites[host].tick(environment, edit @rng) { @controller.receive(host, report) }
  }

  actions = @controller.reconcile()
  for host in 0..@sites.size {
    @sites[host].send_orders(@controller.ledgers[host], environment.conditions, edit @rng)
  }

  actions
}

pub fn Cluster.apply(edit self, event: Event) {
  match event {
    :release(version) => @controller.release(version)
    :rollback => if not @controller.roll_back() { fail NothingToRollBack {} }
    :replicas(count) => @controller.limits.desired = count
    :surge(count) => @controller.limits.surge = count
    :unavailable(count) => @controller.limits.unavailable = count
    :cut(host) => @sites[host].cut()
    :heal(host) => @sites[host].is_cut = false
    :crash(host) => @sites[host].host.crash()
    :restart(host) => @sites[host].host.restart()
    :sicken(count, version) => {
      var left: Int = count
      for edit site in @sites { left -= site.host.sicken(version, left) }
    }
    :recover(version) => for edit site in @sites { site.host.recover(version) }
  }
}

// Whether, just after a tick, there's nothing left to wait for but another event.
pub fn Cluster.is_at_rest(self, conditions: Conditions) -> Bool {
  for host, site in @sites {
    if not site.is_at_rest(@controller.ledgers[host], conditions) { return false }
  }

  true
}

// The instances that really exist, including those that are starting or stopping.
pub fn Cluster.running(self) -> Int { @sites.sum(site => site.host.instances.size) }
