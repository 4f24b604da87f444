// The controller and its hosts together. Most of these tests are random, and run on the rig in
// rig.tests, which makes its own checks after every tick.
import ./models/reasons
import ./models/releases
import ./protocol { Status }
import ./rig { Faults, Fleet, Mix, Rig, instances_of, versions }

// The controller as it will be once it has taken in the next tick's reports.
pub fn after_reports(take cluster: Cluster, environment: Environment) -> Controller {
  cluster.hear_reports(environment)
  cluster.controller
}

// Releases and limits

test "whatever came before, the last release finishes once the faults are mended" (
  seed: u32,
  faults: Faults,
  fleet: Fleet,
) {
  set_time_limit(120s)
  var rig = Rig(seed, fleet, Mix { faults, has_closings: each(false, true) })
  rig.stir()
  rig.mend()

  limits = rig.cluster.controller.limits
  version = versions[rig.rng.below(2)]
  rig.play(:release(version, none))
  rig.play(:recover(version))
  rig.settle()

  expect rig.cluster.controller.is_done()
  expect instances_of(rig.cluster).values() == List.filled(limits.desired, (version, Status.ready))
}

test "the limits hold when they swing while hosts come and go" (seed: u32, fleet: Fleet) {
  var rig = Rig(seed, fleet)
  for _ in 0..4 {
    host = rig.rng.below(fleet.hosts)
    (fault, remedy) = if rig.rng.chance(0.5) {
      (Event.cut(host), Event.heal(host))
    } else {
      (Event.crash(host), Event.restart(host))
    }

    larger = Event.replicas(rig.rng.between(0, 2 * fleet.most_replicas))
    smaller = Event.replicas(rig.rng.between(0, fleet.most_replicas / 2))
    for event in [fault, larger, rig.random_event(), smaller, remedy] {
      rig.play(event)
      for _ in 0..[0, 2, 25][rig.rng.below(3)] { rig.tick() }
    }
  }
}

test "very late reports cause no extra instances" {
  environment = Environment { conditions: Conditions { min_delay: 50, max_delay: 50 } }
  var cluster = Cluster("v1", Limits { desired: 5, surge: 3, unavailable: 0 }, 2, none, 1)
  var created = 0
  for _ in 0..200 {
    created += cluster.tick(Environment { ..environment, timeout: 60 }).size
  }

  expect created == 5 and instances_of(cluster).size == 5 and cluster.controller.is_done()
}

// Guarded releases

test "after any guarded releases, a good one passes and finishes, and a broken one is backed out" (
  seed: u32,
  faults: Faults,
  fleet: Fleet,
) {
  set_time_limit(120s)
  var rig = Rig(seed, fleet, Mix { faults, has_guards: true, has_closings: each(false, true) })
  rig.stir()
  rig.mend()

  desired = rig.cluster.controller.limits.desired
  guard = Guard { ..releases.random_guard(edit rig.rng), deadline: none }
  for version in ["good", "broken"] {
    rig.play(:release(version, guard))
    rig.settle()
    expect rig.cluster.controller.is_done()
    expect instances_of(rig.cluster).values() == List.filled(desired, (Text("good"), Status.ready))
  }
}

// Brings a healthy service to rest, and begins a trial with a long soak. Returns the canary count
// and the soak.
fn Rig.begin_long_trial(edit self) -> (Int, Int) {
  @play(:replicas(@rng.between(1, @fleet.most_replicas)))
  @mend()
  @settle()

  canary: Count = @rng.between(1, @cluster.controller.limits.desired)
  soak: Count = @rng.between(0, 60)
  @play(:release("good", Guard { canary, soak }))
  (canary, soak)
}

test "a long soak pauses, goes on and starts over as the model does" (seed: u32, fleet: Fleet) {
  set_time_limit(120s)
  var rig = Rig(seed, fleet)
  _ = rig.begin_long_trial()
  for _ in 0..200 {
    host = rig.rng.below(fleet.hosts)
    event: Event = match rig.rng.below(40) {
      0..=3 => :cut(host)
      4 => :crash(host)
      5 => :replicas(rig.rng.between(0, fleet.most_replicas))
      6..=19 => :restart(host)
      else => :heal(host)
    }

    rig.play(event)
    if rig.cluster.controller.trial_size() is none { break }
  }
}

test "however often hosts go silent, canaries that stay ready are only watched for their soak" (
  seed: u32,
  fleet: Fleet,
) {
  set_time_limit(120s)
  var rig = Rig(seed, fleet)
  (canaries, soak) = rig.begin_long_trial()
  var watched = 0  // ticks that ended with all the canaries known to be ready
  for _ in 0..5000 {
    host = rig.rng.below(fleet.hosts)
    event: Event = if rig.rng.chance(0.1) { :cut(host) } else { :heal(host) }
    rig.play(event)
    controller = rig.cluster.controller
    if releases.count_known(controller.ledgers, "good", :ready) >= canaries { watched += 1 }

    // The tick in which a soak begins isn't one of its ticks.
    expect (controller.trial_size() is none) == (watched == 1 + soak)
    if controller.trial_size() is none { return }
  }

  panic("the trial never passed")
}

// Closed hosts

test "closing hosts of a healthy service ends done whenever a release onto the others would" (
  seed: u32,
  fleet: Fleet,
) {
  set_time_limit(120s)
  var rig = Rig(seed, fleet)
  rig.settle()
  for host in 0..fleet.hosts {
    if rig.rng.chance(0.4) { rig.play(:close(host)) }
  }

  rig.settle()
  Controller { limits, capacity, .. } = rig.cluster.controller
  if rig.closed.size == fleet.hosts {
    // There's no fleet to compare with, since a scenario can't have 0 hosts.
    expect rig.cluster.controller.is_done() == (limits.desired == 0)
    return
  }

  var rival = Rig(seed, fleet)
  rival.cluster = Cluster("quick", limits, fleet.hosts - rig.closed.size, capacity, seed)
  rival.settle()
  rival.play(:release("slow", none))
  rival.settle()
  expect rig.cluster.controller.is_done() or not rival.cluster.controller.is_done()
}

// Rest and stalls

test "a cluster that's at rest stays as it is, even with faults unmended" (seed: u32) {
  var rig = Rig(seed, :small, Mix { has_closings: each(false, true) })
  rig.stir()

  // A long enough run of lost reports can always wake a cluster, so this makes one too unlikely.
  rig.environment.timeout = 40
  rig.settle()
  instances = instances_of(rig.cluster)
  counted = rig.cluster.controller.counted()
  for _ in 0..30 {
    expect rig.cluster.tick(rig.environment).is_empty()
    expect instances_of(rig.cluster) == instances and rig.cluster.controller.counted() == counted
  }
}

// Lets a copy of the cluster run on for longer than any message takes.
fn Rig.expect_no_change(self) {
  var later = copy @cluster
  instances = instances_of(later)
  silences = later.controller.ledgers.map(ledger => ledger.is_silent)
  for _ in 0..2 * @environment.conditions.max_delay + 2 {
    expect later.tick(@environment).is_empty()
    expect instances_of(later) == instances
    expect later.controller.ledgers.map(ledger => ledger.is_silent) == silences
    expect later.is_at_rest(@environment)
  }
}

test "where nothing is left to luck, only an event wakes a cluster, whatever the timeout" (
  seed: u32,
) {
  var rig = Rig(seed, :small, Mix { has_guards: each(false, true) })
  delay = rig.environment.conditions.max_delay
  rig.environment.conditions = Conditions { min_delay: delay, max_delay: delay }
  rig.environment.timeout = rig.rng.between(0, delay + 10)
  for _ in 0..5 {
    host = rig.rng.below(rig.fleet.hosts)
    for event in [rig.random_event(), :cut(host), :heal(host)] {
      for tick in 0..rig.rng.between(1, 25) {
        if tick == 0 { rig.play(event) } else { rig.tick() }
        if rig.model.awaits_deadline() { continue }
        if rig.cluster.is_at_rest(rig.environment) { rig.expect_no_change() }
      }
    }
  }
}

test "a healed host is at rest just if its next report can come in time" {
  environment = Environment { conditions: Conditions { min_delay: 5, max_delay: 5 }, timeout: 8 }
  var cluster = Cluster("v1", Limits { desired: 0, surge: 0, unavailable: 0 }, 1, none, 1)
  for _ in 0..20 { _ = cluster.tick(environment) }
  ticks_cut = each(0..8)
  cluster.apply(:cut(0))
  for _ in 0..ticks_cut { _ = cluster.tick(environment) }
  cluster.apply(:heal(0))
  _ = cluster.tick(environment)

  // There's no report for as long as the cut lasted, and for 5 ticks more.
  expect cluster.is_at_rest(environment) == (ticks_cut + 5 <= 8)
}

test "a crashed host isn't at rest while its last report is on its way" {
  environment = Environment { conditions: Conditions { min_delay: 9, max_delay: 9 }, timeout: 2 }
  var cluster = Cluster("v1", Limits { desired: 0, surge: 0, unavailable: 0 }, 1, none, 1)
  _ = cluster.tick(environment)
  cluster.apply(:crash(0))

  // It goes silent, is brought back by that report in the 9th tick, and is silent again 6 later.
  for tick in 1..=15 {
    _ = cluster.tick(environment)
    expect cluster.is_at_rest(environment) == (tick == 15)
  }
}

// What a user would do about one reason. The ceiling and the floor are only where a stall shows,
// so there's nothing to do about those.
fn Rig.remedies(self, reason: Str) -> List<Event> {
  for host in 0..@fleet.hosts {
    if reason.starts_with("h{host + 1} is silent") { return [:heal(host), :restart(host)] }
  }

  if reason.ends_with("closed, full or silent") { return @closed.map(host => Event.open(host)) }
  if reason.ends_with("silent") {
    return List
      .filled_by(@fleet.hosts, host => host)
      .flat_map(host => [Event.heal(host), :restart(host)])
  }

  if reason.ends_with("not ready") { return [:release("quick", none), :recover("quick")] }
  if reason.starts_with("surge and unavailable") { return [:surge(1)] }
  if reason.ends_with("every host is full") { return [:replicas(@room() - 1)] }
  []
}

test "a stall's reasons are true of the real hosts, and mending just those ends it" (
  seed: u32,
  fleet: Fleet,
) {
  set_time_limit(120s)
  var rig = Rig(seed, fleet, Mix { has_guards: each(false, true), has_closings: each(false, true) })
  rig.stir()
  rig.settle()

  // Mending one cause can bring the next to light.
  for _ in 0..8 {
    if rig.cluster.controller.is_done() { break }
    explanation = rig.explanation()
    expect explanation == reasons.in_fact(rig.cluster)
    for event in explanation.flat_map(reason => rig.remedies(reason)) { rig.play(event) }

    rig.settle()
  }

  expect rig.cluster.controller.is_done()
}

// Messages

fn arriving<T: Copy>(channel: Channel<T>) -> List<T> {
  channel.packets.filter(packet => packet.ticks_left == 1).map(packet => packet.message)
}

test "every message is acted on in the tick that it arrives, however many come at once" (
  seed: u32,
) {
  var rig = Rig(seed, :small, Mix { faults: :no_faults })
  for _ in 0..100 {
    before = copy rig.cluster
    rig.tick()
    for index, site in before.sites {
      ledger = rig.cluster.controller.ledgers[index]
      known = before.controller.ledgers[index].revision
      news = arriving(site.reports).map(report => report.revision).filter(number => number >= known)
      expect ledger.revision == (news.max() else known)
      expect (ledger.quiet_ticks == 0) == not news.is_empty()

      host = rig.cluster.sites[index].host
      for orders in arriving(site.orders) {
        expect host.next_id >= orders.next_id
        expect host.instances.all((id, instance) => {
          id >= orders.next_id or orders.wanted.has(id) or instance.status == :stopping
        })
      }
    }

    if rig.rng.chance(0.2) { rig.play(rig.random_event()) }
  }
}

test "orders and reports both cross the network that was asked for" {
  conditions = Conditions { min_delay: 1000, max_delay: 1000, loss: 50, repeats: 50 }
  var cluster = Cluster("v1", Limits { desired: 1, surge: 0, unavailable: 0 }, 1, none, 1)
  for _ in 0..1000 { _ = cluster.tick(Environment { conditions, timeout: 2000 }) }

  // One was sent each way in every tick, and none has arrived yet.
  expect 660 < cluster.sites[0].orders.packets.size < 840
  expect 660 < cluster.sites[0].reports.packets.size < 840
  expect not cluster.controller.ledgers[0].is_silent
}

// Starts one instance, with messages that take 5 ticks. Cuts its host off and heals it at once, and
// counts the ticks from then until the condition holds.
fn ticks_after_cut(cut_at: Int, has_arrived: fn(Cluster) -> Bool) -> Int {
  environment = Environment { conditions: Conditions { min_delay: 5, max_delay: 5 }, timeout: 60 }
  var cluster = Cluster("v1", Limits { desired: 1, surge: 0, unavailable: 0 }, 1, none, 1)
  for _ in 0..cut_at { _ = cluster.tick(environment) }
  cluster.apply(:cut(0))
  cluster.apply(:heal(0))

  var ticks = 0
  while not has_arrived(cluster) {
    _ = cluster.tick(environment)
    ticks += 1
  }

  ticks
}

test "a cut loses the messages on their way in both directions, even if it's healed at once" {
  // Each message was due in 2 ticks. The next one is sent in 1, and takes 5 more.
  expect ticks_after_cut(4, cluster => instances_of(cluster).size == 1) == 6
  expect ticks_after_cut(12, cluster => cluster.controller.known_ready() == 1) == 6
}

// Silent hosts

// A plain model of when a host is silent, which goes by the ticks at which its reports arrive.
type Watch { usual_wait: Int, wait: Int, last_report: Int = 0, last_late_report: Int = 0 }

fn Watch.is_silent_at(self, tick: Int) -> Bool { tick - @last_report >= @wait }

fn Watch.note_report(edit self, tick: Int) {
  if @is_silent_at(tick - 1) { @wait *= 2 }
  if tick - @last_report > @usual_wait {
    @last_late_report = tick
  } else if tick - @last_late_report >= 1000 {
    @wait = @usual_wait
  }

  @last_report = tick
}

test "a host is silent just when the times of its reports say so, over a long run" (seed: u32) {
  set_time_limit(120s)
  var rng = random.new(seed), tick = 0
  var cluster = Cluster("v1", Limits { desired: 1, surge: 0, unavailable: 0 }, 1, none, seed)
  timeout = rng.below(8)
  var watch = Watch { usual_wait: timeout + 1, wait: timeout + 1 }
  rough = Conditions { max_delay: 6, loss: 20, repeats: 30 }
  for _ in 0..6 {
    conditions = if rng.chance(0.3) { rough } else { Conditions {} }

    // These lengths are near those that make a report late, a host silent or a wait shrink.
    ticks_cut = [watch.usual_wait, watch.wait][rng.below(2)] + rng.between(-3, 3)
    ticks_healed = [10, 500, 1000, 1000][rng.below(4)] + rng.below(5)
    for (event, ticks) in [(Event.cut(0), ticks_cut), (Event.heal(0), ticks_healed)] {
      cluster.apply(event)
      for _ in 0..ticks {
        // The host has to keep changing, or no report would be out of date.
        cluster.apply(:replicas(rng.below(2)))
        tick += 1
        known = cluster.controller.ledgers[0].revision
        if arriving(cluster.sites[0].reports).any(report => report.revision >= known) {
          watch.note_report(tick)
        }

        _ = cluster.tick(Environment { conditions, timeout })
        expect cluster.controller.ledgers[0].is_silent == watch.is_silent_at(tick)
      }
    }
  }
}
