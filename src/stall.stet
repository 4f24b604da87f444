// Says why a run is stalled or out of time, from what the controller knows itself.
import ./controller { Controller, counted_in, known_ready_in }
import ./ledger { Ledger, known_ready_on }
import ./scenario { host_name }

// Every reason, in the order that they're printed.
pub fn explain(controller: Controller, silences: Silences, is_out_of_time: Bool) -> List<Text> {
  claim if controller.has_ordered_all() { not result.is_empty() }
  claim name_closed_hosts(result, controller.ledgers)

  reasons = progress(controller) + causes(controller) + obstacles(controller)
  prove if controller.has_ordered_all() { not reasons.is_empty() } by {
    if reasons.is_empty() { unhindered_is_done(controller) }
  }

  reasons + held_moves(controller) + timeout_advice(silences, is_out_of_time)
}

fn instances(count: Int) -> Text { count.with_noun("instance", "instances") }

spec fn is_up_to_date(ledger: Ledger) -> Bool {
  every _, entry in ledger.entries {
    not ledger.is_silent and entry.state is :starting | :failed | :ready
  }
}

// How far the release has come, if it's on trial or the controller has nothing left to do.
fn progress(controller: Controller) -> List<Text> {
  claim if result.is_empty() {
    not controller.rollout.is_on_trial() and not controller.is_done()
  }

  if controller.trial_size() is some(size) {
    ready = controller.count(:ready_new)
    return ["{controller.version} is on trial, with {ready} of {size} known ready"]
  }

  if not controller.is_done() { return [] }

  // Any other count would have finished the release, and so ended its deadline.
  if controller.rollout.has_deadline() {
    return ["{controller.version} can't finish while replicas is 0"]
  }

  // A run can be out of time just after a fault that the controller hasn't heard of yet.
  ["the controller sees nothing to do, but its reports are behind"]
}

// What's wrong, or is still awaited.
fn causes(controller: Controller) -> List<Text> {
  claim if result.is_empty() {
    controller.count_unready_new() == 0
      and every ledger in controller.ledgers { is_up_to_date(ledger) }
  }

  var lines = List<Text>(), awaited = 0
  for host, ledger in controller.ledgers {
    invariant awaited >= 0
    invariant if lines.is_empty() and awaited == 0 {
      every earlier in controller.ledgers[..host] { is_up_to_date(earlier) }
    }

    if not ledger.is_silent {
      awaited += ledger.count_awaited()
    } else if not ledger.entries.is_empty() {
      held = instances(ledger.entries.size)
      lines.push("{host_name(host)} is silent, with {held} counted but not known to be ready")
    }
  }

  if awaited > 0 {
    lines.push("waiting for hosts to confirm {awaited.with_noun("order", "orders")}")
  }

  unready = controller.count_unready_new()
  if unready > 0 {
    lines.push("{controller.version} has {instances(unready)} not ready")
  }

  limits = controller.limits
  needs_swap = controller.count(:ready_old) > 0 or controller.count_to_move(:ready_new) > 0
  if limits.surge == 0 and limits.unavailable == 0 and needs_swap {
    lines.push("surge and unavailable are both 0, which leaves no room for a swap")
  }

  lines
}

fn why_no_room(controller: Controller) -> Str {
  if controller.ledgers.any(ledger => ledger.is_closed) {
    return "every host is closed, full or silent"
  }

  silent = controller.ledgers.count(ledger => ledger.is_silent)
  if silent == 0 { return "every host is full" }
  if silent == controller.ledgers.size {
    "every host is silent"
  } else {
    "every host is full or silent"
  }
}

fn at_the_floor(controller: Controller) -> Text {
  "{controller.known_ready()} known ready, and the floor is {controller.limits.floor()}"
}

// The limits that hold the controller back.
fn obstacles(controller: Controller) -> List<Text> {
  claim if result.is_empty() and controller.has_ordered_all() {
    controller.count_displaced() <= 0 and controller.count_missing() <= 0
  }

  var lines = List<Text>()
  limits = controller.limits
  missing = controller.count_missing()
  if missing > 0 {
    blocked = "can't create {missing} more of {controller.version}"
    if controller.counted() >= limits.ceiling() {
      lines.push("{blocked}: {controller.counted()} counted, and the ceiling is {limits.ceiling()}")
    }

    if controller.host_with_room() is none { lines.push("{blocked}: {why_no_room(controller)}") }
  }

  healthy_old = controller.count_displaced()
  if healthy_old > 0 {
    blocked = "can't retire {healthy_old.with_noun("old instance", "old instances")}"
    lines.push("{blocked}: {at_the_floor(controller)}")
  }

  lines
}

// Every closed host that has instances known to be ready is named, with their count.
spec fn name_closed_hosts(lines: [Text], ledgers: [Ledger]) -> Bool {
  every host, ledger in ledgers {
    not ledger.is_closed or known_ready_on(ledger) == 0 or any line in lines {
      line.starts_with(
        "can't move {known_ready_on(ledger).with_noun("instance")} off h{host + 1}: "
      )
    }
  }
}

// What keeps ready instances, of any version, on closed hosts.
fn held_moves(controller: Controller) -> List<Text> {
  claim name_closed_hosts(result, controller.ledgers)

  why = if controller.trial_size() is none {
    at_the_floor(controller)
  } else {
    "{controller.version} is on trial"
  }

  var lines = List<Text>()
  for host, ledger in controller.ledgers {
    // The hosts so far have been named. Saying so spares the prover a long search.
    invariant name_closed_hosts(lines, controller.ledgers[..host])

    if not ledger.is_closed { continue }
    ready = ledger.known_ready()
    if ready > 0 {
      lines.push("can't move {instances(ready)} off {host_name(host)}: {why}")
    }
  }

  lines
}

// The silences that have ended, out of those that began in tick `since` or later.
pub type Silences { since: Int, ongoing: Set<Int> = Set(), ended: Int = 0 }

pub fn Silences.new(since: Int) -> Silences { Silences { since } }

pub fn Silences.note_change(edit self, tick: Int, host: Int, is_silent: Bool) {
  if tick < @since { return }
  if is_silent { @ongoing.add(host) } else if @ongoing.swap_remove(host) { @ended += 1 }
}

fn timeout_advice(silences: Silences, is_out_of_time: Bool) -> List<Text> {
  if not is_out_of_time or silences.ended == 0 { return [] }
  times = silences.ended.with_noun("time")
  ["hosts went silent and came back {times}, so a longer timeout may help"]
}

// With no cause and no obstacle, a controller that has ordered all it can is done.
proof fn unhindered_is_done(controller: Controller) {
  require controller.has_ordered_all(), not controller.rollout.is_on_trial()
  require controller.count_unready_new() == 0
  require every ledger in controller.ledgers { is_up_to_date(ledger) }
  require controller.count_displaced() <= 0, controller.staying() >= controller.limits.desired
  claim controller.is_done()

  spec counted = counted_in(controller.ledgers)
  prove controller.count(:ready_old) == 0
  prove controller.has_only_ready_new()
  prove known_ready_in(controller.ledgers) == counted
  prove controller.counts_none_on_closed() or controller.staying() < counted
  prove controller.counts_none_on_closed()
  prove controller.staying() == counted
}
