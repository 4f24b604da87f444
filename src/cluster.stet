// The controller and its hosts, joined by the simulated network.
part cluster_lemmas

import random
import ./controller {
  Action, Controller, counted_in, create_none, creations_fit, fits, has_no_unready_old,
  have_no_news, keep_all_of, keep_closed, keep_floor, know_of_failure, known_ready_in,
  reported_ready_in, retire_failed_first, retire_none,
}
import ./host { Behavior, Host }
import ./ledger { Ledger, reported_ready_on }
import ./limits { Count, Limits }
import ./network { Channel, Conditions }
import ./protocol { Orders, Report, Version }
import ./rollout { Guard }

// The parts of a simulation that stay the same from tick to tick.
pub data Environment {
  conditions: Conditions = Conditions {},
  behaviors: Map<Version, Behavior> = Map(),
  timeout: Int = 10,  // ticks with no report before a host usually counts as silent
}

// What the user does, and what goes wrong. Hosts are numbered from 0.
pub type Event =
  | release(Version, Guard?)
  | rollback
  | replicas(Count)
  | surge(Count)
  | unavailable(Count)
  | close(Size)
  | open(Size)
  | cut(Size)
  | heal(Size)
  | crash(Size)
  | restart(Size)
  | fail(Count, Version)
  | recover(Version)

pub type NothingToRollBack {}

// A host, and its connection to the controller.
pub data Site {
  host: Host = Host(),
  orders: Channel<Orders> = Channel {},
  reports: Channel<Report> = Channel {},
  is_cut: Bool = false,
}

// The ledger allows for every instance that the host has or could still start, and no message
// that's on its way can change that.
spec fn Site.is_covered_by(self, ledger: Ledger) -> Bool {
  @host.next_id <= ledger.next_id
    and (every id: Int { ledger.allows_for(id) or not @host.may_have(id) })
    and (every packet in @orders.packets { packet.message.next_id <= ledger.next_id })
    and (every packet in @reports.packets { @host.agrees_with(packet.message) })
}

spec fn are_covered(sites: [Site], ledgers: [Ledger]) -> Bool {
  sites.size == ledgers.size and every host, site in sites { site.is_covered_by(ledgers[host]) }
}

// Every order to stop that's on its way is for an instance that the controller has retired.
spec fn Site.spares_wanted(self, ledger: Ledger) -> Bool {
  every packet in @orders.packets {
    every id: Int { not (packet.message.stops(id) and ledger.wants(id)) }
  }
}

spec fn Site.stopped_only_retired(self, earlier: Site, ledger: Ledger) -> Bool {
  every id: Int {
    @host.runs(id) or not (earlier.host.runs(id) and ledger.wants(id))
  }
}

// Of the instances that the ledger wants, the report shows as ready just those that were ready when
// it was sent, and they still are.
spec fn bears_out(host: Host, report: Report, ledger: Ledger) -> Bool {
  report.revision <= host.revision and every id: Int {
    not ledger.wants(id)
      or report.shows_ready(id)
        == (host.ready_since(id) is some(since) and since <= report.revision)
  }
}

spec fn Site.bears_out_reports(self, ledger: Ledger) -> Bool {
  every packet in @reports.packets { bears_out(@host, packet.message, ledger) }
}

spec fn keeps_wanted_ready(host: Host, earlier: Host, ledger: Ledger) -> Bool {
  host.revision >= earlier.revision
    and every id: Int { host.stays_ready(earlier, id) or not ledger.wants(id) }
}

spec fn Site.is_unharmed(self, ledger: Ledger) -> Bool {
  @bears_out_reports(ledger) and bears_out(@host, ledger.newest, ledger)
}

spec fn are_unharmed(sites: [Site], ledgers: [Ledger]) -> Bool {
  sites.size == ledgers.size and every host, site in sites { site.is_unharmed(ledgers[host]) }
}

spec fn Site.respects_cut(self) -> Bool {
  not @is_cut or (@orders.packets.is_empty() and @reports.packets.is_empty())
}

spec fn hosts_follow(sites: [Site], earlier: [Site]) -> Bool {
  sites.size == earlier.size and every host, site in sites { site.host.follows(earlier[host].host) }
}

spec fn real_total_in(sites: [Site]) -> Int { sites.sum(site => site.host.instances.size) }

spec fn really_ready_in(sites: [Site]) -> Int {
  sites.sum(site => site.host.instances.values().count(instance => instance.status == :ready))
}

// Lets one tick pass on the host and its connection, and returns the reports that arrive.
fn Site.tick(edit self, environment: Environment, edit rng: random.Rng) -> List<Report> {
  claim every ledger: Ledger {
    if (old self).is_covered_by(ledger) {
      @is_covered_by(ledger) and every report in result { @host.agrees_with(report) }
    }
  }

  claim every ledger: Ledger {
    if (old self).spares_wanted(ledger) {
      @spares_wanted(ledger)
        and @stopped_only_retired(old self, ledger)
        and keeps_wanted_ready(@host, old @host, ledger)
    }
  }

  claim every ledger: Ledger {
    if (old self).spares_wanted(ledger) and (old self).bears_out_reports(ledger) {
      @bears_out_reports(ledger) and every report in result { bears_out(@host, report, ledger) }
    }
  }

  claim if (old self).respects_cut() { @respects_cut() }
  claim @host.follows(old @host)

  @host.tick(environment.behaviors)
  for orders in @orders.tick() { @host.obey(orders) }

  arrived = @reports.tick()
  if @host.is_up and not @is_cut {
    @reports.send(@host.report(), environment.conditions.draw_delays(edit rng))
  }

  arrived
}

fn Site.send_orders(edit self, ledger: Ledger, conditions: Conditions, edit rng: random.Rng) {
  claim if (old self).is_covered_by(ledger) { @is_covered_by(ledger) }
  claim if (old self).spares_wanted(ledger) { @spares_wanted(ledger) }
  claim identical(@host, old @host) and identical(@reports, old @reports)
  claim if (old self).respects_cut() { @respects_cut() }

  if ledger.is_waiting() and not @is_cut {
    @orders.send(ledger.orders(), conditions.draw_delays(edit rng))
  }
}

fn Site.cut(edit self) {
  @is_cut = true
  @orders.packets.clear()
  @reports.packets.clear()
}

// Whether an up-to-date report could arrive within this many ticks. After a cut, it may be that
// none is on its way yet, and the next is only sent in the coming tick.
fn Site.can_report_within(self, ticks: Int, conditions: Conditions) -> Bool {
  1 + conditions.min_delay <= ticks or @reports.packets.any(packet => {
    packet.ticks_left <= ticks and packet.message.revision == @host.revision
  })
}

// Whether the host has stopped changing, and its ledger has all the news that it will get.
fn Site.is_at_rest(self, ledger: Ledger, environment: Environment) -> Bool {
  Environment { conditions, timeout, .. } = environment
  if not @host.is_idle() { return false }
  if @is_cut or not @host.is_up or conditions.loss == 100 {
    return ledger.is_silent and @reports.packets.is_empty()
  }

  ledger.revision == @host.revision
    and not ledger.is_silent
    and not ledger.is_waiting()
    and @can_report_within(ledger.ticks_until_silent(timeout), conditions)
}

pub type Cluster {
  pub readonly controller: Controller,
  pub readonly sites: List<Site>,
  rng: random.Rng,
}
  claim are_covered(@sites, @controller.ledgers)
  claim every host, site in @sites { site.spares_wanted(@controller.ledgers[host]) }

  // No message is ever on its way to or from a host that's cut off.
  claim every site in @sites { site.respects_cut() }

  // No tick or event brings back an instance that has gone.
  claim every method { hosts_follow(@sites, old @sites) }

  claim every method { @controller.capacity == old @controller.capacity }

// This holds from the start, and only a `crash` or a `fail` event can end it.
spec fn Cluster.is_unharmed(self) -> Bool { are_unharmed(@sites, @controller.ledgers) }

spec fn Cluster.stopped_only_retired(self, earlier: Cluster) -> Bool {
  @sites.size == earlier.sites.size and every host, site in @sites {
    site.stopped_only_retired(earlier.sites[host], earlier.controller.ledgers[host])
  }
}

// This holds of every cluster, so it holds after every tick and every event.
pub proof fn closed_hosts_are_really_empty(cluster: Cluster) {
  spec ledgers = cluster.controller.ledgers

  // A host has no instance for as long as it's noted empty.
  claim every host, site in cluster.sites {
    not ledgers[host].is_noted_empty or site.host.instances.is_empty()
  }

  // The controller is never done with an instance on a closed host.
  claim if cluster.controller.is_done() {
    every host, site in cluster.sites {
      not ledgers[host].is_closed or site.host.instances.is_empty()
    }
  }

  // Both follow because no host has more instances than its ledger counts.
  none_are_uncounted(cluster.sites, ledgers)
}

pub fn Cluster.new(
  version: Str,
  limits: Limits,
  hosts: Size,
  capacity: Int?,
  seed: Int,
) -> Cluster {
  claim counted_in(result.controller.ledgers) == 0
  claim result.is_unharmed()
  claim result.controller.limits == limits and result.controller.capacity == capacity

  Cluster {
    controller: Controller(version, limits, hosts, capacity),
    sites: List.filled(hosts, Site {}),
    rng: random.new(seed),
  }
}

// One host has its turn, and the controller takes in the reports that arrive from it.
fn Cluster.hear_from(edit self, host: Size, environment: Environment) {
  require host < @sites.size
  spec site = (old @sites)[host]
  spec ledger = (old @controller.ledgers)[host]
  claim @controller.limits == old @controller.limits
  claim @controller.version == old @controller.version
  claim identical(@sites, (old @sites).with_item_at(host, @sites[host]))
  claim identical(
    @controller.ledgers,
    (old @controller.ledgers).with_item_at(host, @controller.ledgers[host]),
  )
  claim counted_in(@controller.ledgers) <= counted_in(old @controller.ledgers)
  claim had_turn(@sites[host], @controller.ledgers[host], site, ledger)

  reports = @sites[host].tick(environment, edit @rng)
  for report in reports {
    invariant identical(
      @controller.ledgers,
      (old @controller.ledgers).with_item_at(host, @controller.ledgers[host]),
    )
    invariant @sites[host].is_covered_by(@controller.ledgers[host])
    invariant has_only_heard(@controller.ledgers[host], ledger)
    invariant if site.is_unharmed(ledger) {
      bears_out(@sites[host].host, @controller.ledgers[host].newest, ledger)
    }

    @controller.receive(host, report)
  }

  proof reports_harm_none(@sites[host], @controller.ledgers[host], site, ledger)
}

fn Cluster.hear_reports(edit self, environment: Environment) {
  claim @controller.limits == old @controller.limits
  claim @controller.version == old @controller.version
  claim counted_in(@controller.ledgers) <= counted_in(old @controller.ledgers)
  claim retire_none(@controller.ledgers, old @controller.ledgers)
  claim create_none(@controller.ledgers, old @controller.ledgers)
  claim keep_closed(@controller.ledgers, old @controller.ledgers)
  claim @stopped_only_retired(old self)
  claim if (old self).is_unharmed() {
    @is_unharmed()
      and reported_ready_in(@controller.ledgers) >= reported_ready_in(old @controller.ledgers)
  }

  @controller.tick(environment.timeout)
  spec ticked = self
  for host in 0..@sites.size {
    invariant have_had_turns(self, ticked, host)

    @hear_from(host, environment)
  }

  prove if (old self).is_unharmed() {
    reported_ready_in(@controller.ledgers) >= reported_ready_in(old @controller.ledgers)
  } by {
    reported_ready_are_no_fewer(@controller.ledgers, old @controller.ledgers)
  }
}

fn Cluster.send_orders(edit self, conditions: Conditions) {
  claim identical(@controller, old @controller)
  claim @sites.size == old @sites.size and every host, site in @sites {
    identical(site.host, (old @sites)[host].host)
      and identical(site.reports, (old @sites)[host].reports)
  }

  for host in 0..@sites.size {
    @sites[host].send_orders(@controller.ledgers[host], conditions, edit @rng)
  }
}

// Lets one tick pass everywhere, and returns what the controller decided and ordered.
pub fn Cluster.tick(edit self, environment: Environment) -> List<Action> {
  // The limits and the version that these claims go by are the user's, unless a guard aborts.
  spec limits = old @controller.limits
  claim @controller.limits == limits
  claim @controller.goes_on_from(old @controller)
    or (old @controller.rollout.guard is not none
      and @controller.has_backed_out_of(old @controller)
      and @controller.is_backed_out)

  // No release is left guarded, and so unfinished, after its deadline or a known failure.
  claim @controller.rollout.is_in_time()
  claim @controller.rollout.guard is none
    or not know_of_failure(@controller.ledgers, @controller.version)

  // On trial, no creation takes the count of the wanted version above the canary count.
  claim @controller.keeps_to_canaries(old @controller.ledgers)

  // Whatever the network does, the controller counts every instance that really exists.
  claim real_total_in(@sites) <= counted_in(@controller.ledgers) by {
    none_are_uncounted(@sites, @controller.ledgers)
  }

  // That count never rises above the ceiling, though it may be there after the ceiling is lowered.
  claim counted_in(@controller.ledgers)
    <= max(counted_in(old @controller.ledgers), limits.desired + limits.surge)

  // Lowering the ceiling withdraws the creations that no longer fit, even on a silent host.
  claim creations_fit(@controller.ledgers, limits)

  // No host is filled past its capacity.
  claim every site in @sites { fits(site.host.instances.size, @controller.capacity) }

  // Nothing is placed on a closed host, which is noted empty just if nothing is counted on it.
  claim keep_closed(@controller.ledgers, old @controller.ledgers)

  // A closed host's instances are retired as soon as the other rules allow.
  claim @controller.has_moved_all()

  // No retirement takes the known ready count below the floor.
  claim keep_floor(@controller.ledgers, old @controller.ledgers, limits)

  // No unready old instance is left, so none outlasts a healthy one.
  claim has_no_unready_old(@controller.ledgers, @controller.version)

  // No starting or unconfirmed instance of the wanted version is retired while one that an
  // answering host last reported as failed is kept.
  claim retire_failed_first(@controller.ledgers, old @controller.ledgers, @controller.version)

  // The controller leaves nothing undone that it could do, which is what `stall.explain` needs.
  claim @controller.has_ordered_all()

  // An instance is only stopped if the controller had retired it.
  claim @stopped_only_retired(old self)

  // Unless an instance has failed or a host has crashed, as many really are ready as were reported
  // to be, and that count doesn't fall below the floor, even while hosts are silent.
  claim if (old self).is_unharmed() {
    @is_unharmed()
      and really_ready_in(@sites) >= reported_ready_in(@controller.ledgers)
      and reported_ready_in(@controller.ledgers)
        >= min(reported_ready_in(old @controller.ledgers), limits.desired - limits.unavailable)
  }

  @hear_reports(environment)
  var actions = @controller.judge()
  spec heard = self
  actions.append(@controller.reconcile())
  @send_orders(environment.conditions)
  proof wave_harms_none(self, heard)
  proof wave_keeps_reported_ready(@controller.ledgers, heard.controller.ledgers, limits)
  actions
}

pub fn Cluster.apply(edit self, event: Event) {
  claim @controller.ledgers.size == old @controller.ledgers.size
  claim every host, ledger in @controller.ledgers {
    was = (old @controller.ledgers)[host]
    ledger.knows_same_as(was)
      and ledger.is_closed == (event == :close(host) or (was.is_closed and event != :open(host)))
      and ledger.is_noted_empty == (was.is_noted_empty and event != :open(host))
  }

  claim if (old self).is_unharmed() { @is_unharmed() or event is :crash(_) | :fail(_, _) }

  // The limits that a tick keeps to are the ones that the user last asked for.
  spec limits = old @controller.limits
  claim @controller.limits == Limits {
    desired: if event is :replicas(count) { count } else { limits.desired },
    surge: if event is :surge(count) { count } else { limits.surge },
    unavailable: if event is :unavailable(count) { count } else { limits.unavailable },
  }

  // A fault or its remedy acts on the host that it names, and neither kind stands in for the other.
  claim every host, site in @sites {
    was = (old @sites)[host]
    site.is_cut == (event == :cut(host) or (was.is_cut and event != :heal(host)))
      and site.host.is_up == (event == :restart(host) or (was.host.is_up and event != :crash(host)))
  }

  match event {
    :release(version, guard) => @controller.release(version, guard)
    :rollback => if not @controller.roll_back() { fail NothingToRollBack {} }
    :replicas(count) => @controller.limits.desired = count
    :surge(count) => @controller.limits.surge = count
    :unavailable(count) => @controller.limits.unavailable = count
    :close(host) => @controller.close(host)
    :open(host) => @controller.open(host)
    :cut(host) => @sites[host].cut()
    :heal(host) => @sites[host].is_cut = false
    :crash(host) => @sites[host].host.crash()
    :restart(host) => @sites[host].host.restart()
    :fail(count, version) => {
      var left: Int = count
      for edit site in @sites { left -= site.host.fail(version, left) }
    }
    :recover(version) => for edit site in @sites { site.host.recover(version) }
  }
}

// Whether, just after a tick, there's nothing left to wait for but another event.
pub fn Cluster.is_at_rest(self, environment: Environment) -> Bool {
  if @controller.rollout.stage is :soaking(_) { return false }
  for host, site in @sites {
    if not site.is_at_rest(@controller.ledgers[host], environment) { return false }
  }

  true
}
