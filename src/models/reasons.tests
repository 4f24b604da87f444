// A plain model of what may be said of a stall. It counts instances for itself, and calls none of
// the controller's functions.
import ../cluster { Cluster }
import ../controller { Controller }
import ../ledger { State }
import ../limits { Limits }

data Seen { is_new: Bool, state: State }
data HostView { name: Text, is_silent: Bool, is_closed: Bool, instances: List<Seen> }

// All that the reasons go by.
data View {
  hosts: List<HostView>,
  version: Text,
  limits: Limits,
  capacity: Int,
  canaries: Int?,  // This is none unless the release is on trial.
  has_deadline: Bool,
}

// Every reason that's true of the controller's ledgers.
pub fn as_known(controller: Controller) -> List<Text> { View(controller).true_reasons() }

// Every reason that's true of the real hosts of a cluster at rest. Only what's counted on a host
// that can't be reached is taken from its ledger.
pub fn in_fact(cluster: Cluster) -> List<Text> {
  var view = View(cluster.controller)
  for index, site in cluster.sites {
    edit host = view.hosts[index]
    host.is_silent = site.is_cut or not site.host.is_up
    if host.is_silent { continue }
    host.instances = site.host.instances.map((_, instance) => Seen {
      is_new: instance.version == cluster.controller.version,
      state: if instance.status == :ready { :ready } else { :failed },
    })
  }

  view.true_reasons()
}

fn View.new(controller: Controller) -> View {
  Controller { version, limits, rollout, .. } = controller
  var hosts = List<HostView>()
  for index, ledger in controller.ledgers {
    hosts.push(HostView {
      name: "h{index + 1}",
      is_silent: ledger.is_silent,
      is_closed: ledger.is_closed,
      instances: ledger.entries.map((_, entry) => Seen {
        is_new: entry.version == version,
        state: entry.state,
      }),
    })
  }

  is_on_trial = rollout.stage is :gathering | :soaking(_) | :paused(_)
  canary = rollout.guard?.canary else limits.desired
  View {
    hosts,
    version,
    limits,
    capacity: controller.capacity else Int.max_value(),
    canaries: if is_on_trial { min(canary, limits.desired) } else { none },
    has_deadline: rollout.guard?.deadline is not none,
  }
}

fn View.true_reasons(self) -> List<Text> {
  if @canaries is none and @is_done() { return [@why_it_only_seems_done()] }
  @on_trial()
    + @silent_hosts()
    + @awaited()
    + @not_ready()
    + @no_swap()
    + @at_the_ceiling()
    + @no_room()
    + @cant_retire()
    + @cant_move()
}

// Counts

fn View.counted(self) -> Int { @hosts.sum(host => host.instances.size) }

fn View.count_heard(self, is_one: fn(Seen) -> Bool) -> Int {
  @hosts.sum(host => if host.is_silent { 0 } else { host.instances.count(is_one) })
}

fn View.known_ready(self) -> Int { @count_heard(seen => seen.state == :ready) }
fn View.ready_new(self) -> Int { @count_heard(seen => seen.state == :ready and seen.is_new) }
fn View.ready_old(self) -> Int { @known_ready() - @ready_new() }
fn View.floor(self) -> Int { max(@limits.desired - @limits.unavailable, 0) }

fn View.to_move(self) -> List<Seen> {
  if @canaries is not none { return [] }
  @hosts.filter(host => host.is_closed and not host.is_silent).flat_map(host => host.instances)
}

fn View.missing(self) -> Int {
  if @canaries is some(canaries) {
    return canaries - @hosts.sum(host => host.instances.count(seen => seen.is_new))
  }

  unretired = @count_heard(seen => seen.is_new and seen.state != :retiring)
  moving = @to_move().count(seen => seen.is_new and seen.state != :retiring)
  @limits.desired - (unretired - moving)
}

fn View.is_done(self) -> Bool {
  @counted() == @ready_new() == @limits.desired and @to_move().is_empty()
}

// Sentences

fn plural(count: Int, noun: Str) -> Text {
  if count == 1 { "1 {noun}" } else { "{count} {noun}s" }
}

fn say_if(is_true: Bool, sentence: Str) -> List<Text> {
  if is_true { [sentence] } else { [] }
}

fn View.why_it_only_seems_done(self) -> Text {
  if @limits.desired == 0 and @has_deadline { return "{@version} can't finish while replicas is 0" }
  "the controller sees nothing to do, but its reports are behind"
}

fn View.on_trial(self) -> List<Text> {
  canaries = @canaries else return []
  ["{@version} is on trial, with {@ready_new()} of {canaries} known ready"]
}

fn View.silent_hosts(self) -> List<Text> {
  @hosts.filter(host => host.is_silent and not host.instances.is_empty()).map(host => {
    held = plural(host.instances.size, "instance")
    "{host.name} is silent, with {held} counted but not known to be ready"
  })
}

fn View.awaited(self) -> List<Text> {
  count = @count_heard(seen => seen.state is :unconfirmed | :retiring)
  say_if(count > 0, "waiting for hosts to confirm {plural(count, "order")}")
}

fn View.not_ready(self) -> List<Text> {
  count = @count_heard(seen => seen.is_new and seen.state is :unconfirmed | :starting | :failed)
  say_if(count > 0, "{@version} has {plural(count, "instance")} not ready")
}

fn View.no_swap(self) -> List<Text> {
  needs_swap = @ready_old() > 0 or @to_move().any(seen => seen.state == :ready)
  say_if(
    needs_swap and @limits.surge + @limits.unavailable == 0,
    "surge and unavailable are both 0, which leaves no room for a swap",
  )
}

fn View.cant_create(self, why: Str) -> List<Text> {
  missing = @missing()
  say_if(missing > 0, "can't create {missing} more of {@version}: {why}")
}

fn View.at_the_ceiling(self) -> List<Text> {
  ceiling = @limits.desired + @limits.surge
  if @counted() < ceiling { return [] }
  @cant_create("{@counted()} counted, and the ceiling is {ceiling}")
}

fn View.no_room(self) -> List<Text> {
  usable = @hosts.filter(host => not (host.is_closed or host.is_silent))
  if usable.any(host => host.instances.size < @capacity) { return [] }
  if @hosts.any(host => host.is_closed) {
    return @cant_create("every host is closed, full or silent")
  }

  if usable.size == @hosts.size { return @cant_create("every host is full") }
  @cant_create(
    if usable.is_empty() { "every host is silent" } else { "every host is full or silent" }
  )
}

fn View.at_the_floor(self, what: Str) -> List<Text> {
  say_if(
    @known_ready() <= @floor(),
    "{what}: {@known_ready()} known ready, and the floor is {@floor()}",
  )
}

fn View.cant_retire(self) -> List<Text> {
  kept = @limits.desired - (@canaries else @limits.desired)
  count = @ready_old() - kept
  if count > 0 {
    @at_the_floor("can't retire {plural(count, "old instance")}")
  } else {
    []
  }
}

fn View.cant_move(self) -> List<Text> {
  @hosts.filter(host => host.is_closed and not host.is_silent).flat_map(host => @held_on(host))
}

fn View.held_on(self, host: HostView) -> List<Text> {
  count = host.instances.count(seen => seen.state == :ready)
  if count == 0 { return [] }
  what = "can't move {plural(count, "instance")} off {host.name}"
  if @canaries is none { @at_the_floor(what) } else { ["{what}: {@version} is on trial"] }
}
