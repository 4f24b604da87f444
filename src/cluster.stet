// The controller and its hosts, joined by the simulated network.
import random
import ./controller {
  Action, Controller, Count, Limits, has_no_unready_old, keep_floor, retire_none, total_in,
}
import ./host { Behavior, Host }
import ./ledger { Ledger }
import ./network { Channel, Conditions }
import ./protocol { Orders, Report, Version }

// The parts of a simulation that stay the same from tick to tick.
pub data Environment {
  conditions: Conditions = Conditions {},
  behaviors: Map<Version, Behavior> = Map(),
  timeout: Int = 10,  // ticks with no report before a host first counts as silent
}

// What the user does, and what goes wrong. Hosts are numbered from 0.
pub type Event =
  | release(Version)
  | rollback
  | replicas(Count)
  | surge(Count)
  | unavailable(Count)
  | cut(Size)
  | heal(Size)
  | crash(Size)
  | restart(Size)
  | sicken(Count, Version)
  | recover(Version)

pub type NothingToRollBack {}

// A host, and its connection to the controller.
pub data Site {
  host: Host = Host(),
  orders: Channel<Orders> = Channel {},
  reports: Channel<Report> = Channel {},
  is_cut: Bool = false,
}

// The ledger allows for every instance that the host has or could still start, and no message
// that's on its way can change that.
spec fn Site.is_covered_by(self, ledger: Ledger) -> Bool {
  @host.next_id <= ledger.next_id
    and (every id: Int { ledger.allows_for(id) or not @host.may_have(id) })
    and (every packet in @orders.packets { packet.message.next_id <= ledger.next_id })
    and (every packet in @reports.packets { @host.agrees_with(packet.message) })
}

spec fn are_covered(sites: [Site], ledgers: [Ledger]) -> Bool {
  sites.size == ledgers.size and every host, site in sites { site.is_covered_by(ledgers[host]) }
}

// Every order to stop that's on its way is for an instance that the controller has retired.
spec fn Site.spares_wanted(self, ledger: Ledger) -> Bool {
  every packet in @orders.packets {
    every id: Int { not (packet.message.stops(id) and ledger.wants(id)) }
  }
}

spec fn Site.stopped_only_retired(self, earlier: Site, ledger: Ledger) -> Bool {
  every id: Int {
    @host.runs(id) or not (earlier.host.runs(id) and ledger.wants(id))
  }
}

spec fn Site.respects_cut(self) -> Bool {
  not @is_cut or (@orders.packets.is_empty() and @reports.packets.is_empty())
}

spec fn running_on(sites: [Site]) -> Int { sites.sum(site => site.host.instances.size) }

proof fn none_are_uncounted(sites: [Site], ledgers: [Ledger]) {
  require are_covered(sites, ledgers)
  claim running_on(sites) <= total_in(ledgers)

  if sites.size > 0 {
    last = sites.size - 1
    none_are_uncounted(sites[..last], ledgers[..last])
    pigeonhole(sites[last].host.instances.keys(), id => id, ledgers[last].entries.keys())
  }
}

// Lets one tick pass on the host and its connection, and returns the reports that arrive.
fn Site.tick(edit self, environment: Environment, edit rng: random.Rng) -> List<Report> {
  claim every ledger: Ledger {
    if (old self).is_covered_by(ledger) {
      @is_covered_by(ledger) and every report in result { @host.agrees_with(report) }
    }
  }

  claim every ledger: Ledger {
    if (old self).spares_wanted(ledger) {
      @spares_wanted(ledger) and @stopped_only_retired(old self, ledger)
    }
  }

  claim if (old self).respects_cut() { @respects_cut() }

  @host.tick(environment.behaviors)
  for orders in @orders.tick() { @host.obey(orders) }

  arrived = @reports.tick()
  if @host.is_up and not @is_cut {
    @reports.send(@host.report(), environment.conditions.draw_delays(edit rng))
  }

  arrived
}

fn Site.send_orders(edit self, ledger: Ledger, conditions: Conditions, edit rng: random.Rng) {
  claim if (old self).is_covered_by(ledger) { @is_covered_by(ledger) }
  claim if (old self).spares_wanted(ledger) { @spares_wanted(ledger) }
  claim if (old self).respects_cut() { @respects_cut() }

  if ledger.is_waiting() and not @is_cut {
    @orders.send(ledger.orders(), conditions.draw_delays(edit rng))
  }
}

fn Site.cut(edit self) {
  @is_cut = true
  @orders.packets.clear()
  @reports.packets.clear()
}

// Whether the host has stopped changing, and its ledger has all the news that it will get.
fn Site.is_at_rest(self, ledger: Ledger, conditions: Conditions) -> Bool {
  if not @host.is_idle() { return false }
  if @is_cut or not @host.is_up or conditions.loss == 100 {
    return ledger.is_silent and @reports.packets.is_empty()
  }

  ledger.revision == @host.revision and not ledger.is_silent and not ledger.is_waiting()
}

pub type Cluster {
  pub readonly controller: Controller,
  pub readonly sites: List<Site>,
  rng: random.Rng,
}
  claim are_covered(@sites, @controller.ledgers)
  claim every host, site in @sites { site.spares_wanted(@controller.ledgers[host]) }

  // No message is ever on its way to or from a host that's cut off.
  claim every site in @sites { site.respects_cut() }

pub fn Cluster.new(
  version: Str,
  limits: Limits,
  hosts: Size,
  capacity: Int?,
  seed: Int,
) -> Cluster {
  claim total_in(result.controller.ledgers) == 0

  Cluster {
    controller: Controller(version, limits, hosts, capacity),
    sites: List.filled(hosts, Site {}),
    rng: random.new(seed),
  }
}

// Lets one tick pass everywhere, and returns what the controller ordered.
pub fn Cluster.tick(edit self, environment: Environment) -> List<Action> {
  // Whatever the network does, the controller counts every instance that really exists.
  claim running_on(@sites) <= total_in(@controller.ledgers) by {
    none_are_uncounted(@sites, @controller.ledgers)
  }

  // That count never rises above the ceiling, though it may be there after the ceiling is lowered.
  claim total_in(@controller.ledgers)
    <= max(total_in(old @controller.ledgers), @controller.limits.desired + @controller.limits.surge)

  // No retirement takes the known ready count below the floor.
  claim keep_floor(@controller.ledgers, old @controller.ledgers, @controller.limits)

  // No unready old instance is left, so none outlasts a healthy one.
  claim has_no_unready_old(@controller.ledgers, @controller.version)

  // The limits and the version that these claims go by are the user's.
  claim @controller.limits == old @controller.limits
  claim @controller.version == old @controller.version

  // An instance is only stopped if the controller had retired it.
  claim @sites.size == old @sites.size and every host, site in @sites {
    site.stopped_only_retired((old @sites)[host], (old @controller.ledgers)[host])
  }

  @controller.tick(environment.timeout)
  for host in 0..@sites.size {
    invariant retire_none(@controller.ledgers, old @controller.ledgers)

    for report in @sites[host].tick(environment, edit @rng) {
      invariant retire_none(@controller.ledgers, old @controller.ledgers)

      @controller.receive(host, report)
    }
  }

  actions = @controller.reconcile()
  for host in 0..@sites.size {
    @sites[host].send_orders(@controller.ledgers[host], environment.conditions, edit @rng)
  }

  actions
}

pub fn Cluster.apply(edit self, event: Event) {
  claim identical(@controller.ledgers, old @controller.ledgers)

  match event {
    :release(version) => @controller.release(version)
    :rollback => if not @controller.roll_back() { fail NothingToRollBack {} }
    :replicas(count) => @controller.limits.desired = count
    :surge(count) => @controller.limits.surge = count
    :unavailable(count) => @controller.limits.unavailable = count
    :cut(host) => @sites[host].cut()
    :heal(host) => @sites[host].is_cut = false
    :crash(host) => @sites[host].host.crash()
    :restart(host) => @sites[host].host.restart()
    :sicken(count, version) => {
      var left: Int = count
      for edit site in @sites { left -= site.host.sicken(version, left) }
    }
    :recover(version) => for edit site in @sites { site.host.recover(version) }
  }
}

// Whether, just after a tick, there's nothing left to wait for but another event.
pub fn Cluster.is_at_rest(self, conditions: Conditions) -> Bool {
  for host, site in @sites {
    if not site.is_at_rest(@controller.ledgers[host], conditions) { return false }
  }

  true
}
