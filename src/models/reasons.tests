// A plain model of what may be said of a stall. It counts instances for itself, and calls none of
// the controller's functions.
import ../cluster { Cluster }
import ../controller { Controller }
import ../ledger { State }

data Seen { is_new: Bool, state: State }
data HostView { is_silent: Bool, is_closed: Bool, instances: List<Seen> }

fn plural(count: Int, noun: Str) -> Text {
  if count == 1 { "1 {noun}" } else { "{count} {noun}s" }
}

fn true_reasons(hosts: [HostView], controller: Controller) -> List<Text> {
  version = controller.version
  limits = controller.limits
  ceiling = limits.desired + limits.surge
  floor = max(limits.desired - limits.unavailable, 0)

  counted = hosts.sum(host => host.instances.size)
  heard = hosts.filter(host => not host.is_silent).flat_map(host => host.instances)
  ready = heard.count(seen => seen.state == :ready)
  ready_old = heard.count(seen => seen.state == :ready and not seen.is_new)
  unready_new =
    heard.count(seen => seen.state is :unconfirmed | :starting | :failed and seen.is_new)
  awaited = heard.count(seen => seen.state is :unconfirmed | :retiring)
  closed = hosts.filter(host => host.is_closed)
  leaving = closed.filter(host => not host.is_silent).flat_map(host => host.instances)
  var missing = limits.desired
    - heard.count(seen => seen.state != :retiring and seen.is_new)
    + leaving.count(seen => seen.state != :retiring and seen.is_new)
  var to_swap = ready_old + leaving.count(seen => seen.state == :ready and seen.is_new)
  var to_retire = ready_old, sentences = List<(Bool, Text)>()
  guard = controller.rollout.guard
  is_on_trial = controller.rollout.stage is :gathering | :soaking(_) | :paused(_)
  if is_on_trial {
    canaries = min(guard?.canary else limits.desired, limits.desired)
    missing = canaries - hosts.sum(host => host.instances.count(seen => seen.is_new))
    to_swap = ready_old
    to_retire -= limits.desired - canaries
    sentence = "{version} is on trial, with {ready - ready_old} of {canaries} known ready"
    sentences.push((true, sentence))
  } else if counted == limits.desired and ready - ready_old == counted and leaving.is_empty() {
    if counted == 0 and guard?.deadline is not none {
      return ["{version} can't finish while replicas is 0"]
    }

    return ["the controller sees nothing to do, but its reports are behind"]
  }

  silent = hosts.count(host => host.is_silent)
  room = controller.capacity else Int.max_value()
  full = hosts.count(host => not host.is_silent and host.instances.size >= room)
  usable =
    hosts.count(host => not (host.is_closed or host.is_silent) and host.instances.size < room)
  is_short_with_all_open = missing > 0 and closed.is_empty()
  cant_create = "can't create {missing} more of {version}"
  cant_retire = "can't retire {plural(to_retire, "old instance")}"

  for index, host in hosts {
    held = plural(host.instances.size, "instance")
    sentence = "h{index + 1} is silent, with {held} counted but not known to be ready"
    sentences.push((host.is_silent and not host.instances.is_empty(), sentence))
  }

  sentences.append([
    (awaited > 0, "waiting for hosts to confirm {plural(awaited, "order")}"),
    (unready_new > 0, "{version} has {plural(unready_new, "instance")} not ready"),
    (
      to_swap > 0 and limits.surge + limits.unavailable == 0,
      "surge and unavailable are both 0, which leaves no room for a swap",
    ),
    (
      missing > 0 and counted >= ceiling,
      "{cant_create}: {counted} counted, and the ceiling is {ceiling}",
    ),
    (is_short_with_all_open and full == hosts.size, "{cant_create}: every host is full"),
    (is_short_with_all_open and silent == hosts.size, "{cant_create}: every host is silent"),
    (
      is_short_with_all_open and full > 0 and silent > 0 and full + silent == hosts.size,
      "{cant_create}: every host is full or silent",
    ),
    (
      missing > 0 and usable == 0 and not closed.is_empty(),
      "{cant_create}: every host is closed, full or silent",
    ),
    (
      to_retire > 0 and ready <= floor,
      "{cant_retire}: {ready} known ready, and the floor is {floor}",
    ),
  ])

  for index, host in hosts {
    serving = host.instances.count(seen => seen.state == :ready)
    is_held = host.is_closed and not host.is_silent and serving > 0
    cant_move = "can't move {plural(serving, "instance")} off h{index + 1}"
    sentences.append([
      (is_held and is_on_trial, "{cant_move}: {version} is on trial"),
      (
        is_held and not is_on_trial and ready <= floor,
        "{cant_move}: {ready} known ready, and the floor is {floor}",
      ),
    ])
  }

  sentences.filter(pair => pair.0).map(pair => pair.1)
}

fn views_from_ledgers(controller: Controller) -> List<HostView> {
  controller.ledgers.map(ledger => HostView {
    is_silent: ledger.is_silent,
    is_closed: ledger.is_closed,
    instances: ledger.entries.map((_, entry) => Seen {
      is_new: entry.version == controller.version,
      state: entry.state,
    }),
  })
}

// Every reason that's true of the controller's ledgers.
pub fn as_known(controller: Controller) -> List<Text> {
  true_reasons(views_from_ledgers(controller), controller)
}

// Every reason that's true of the real hosts of a cluster at rest. Only what's counted on a host
// that can't be reached is taken from its ledger.
pub fn in_fact(cluster: Cluster) -> List<Text> {
  var hosts = views_from_ledgers(cluster.controller)
  for index, site in cluster.sites {
    hosts[index].is_silent = site.is_cut or not site.host.is_up
    if hosts[index].is_silent { continue }
    hosts[index].instances = site.host.instances.map((_, instance) => Seen {
      is_new: instance.version == cluster.controller.version,
      state: if instance.status == :ready { :ready } else { :failed },
    })
  }

  true_reasons(hosts, cluster.controller)
}
