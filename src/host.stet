// The rules that each host follows: start and stop instances as ordered, and report on them.
import ./protocol { Orders, Report, Status, Version }

// How a version's instances act once they're started. The controller never sees this.
pub data Behavior {
  startup: Int = 3,         // ticks from starting to being ready
  drain: Int = 1,           // ticks from the order to stop to being gone
  is_broken: Bool = false,  // If so, startup ends in failure.
}

pub data Instance {
  version: Version,
  status: Status = :starting,
  age: Int = 0,                              // ticks spent starting or stopping
  ready_at: ProofOnly<Int> = proof_only(0),  // the host's revision when it last became ready
}

fn Instance.is_changing(self) -> Bool { @status is :starting | :stopping }

fn Instance.enter(edit self, status: Status) {
  @status = status
  @age = 0
}

// `next_id` and `revision` stand for what a real host keeps on its disk, so they survive a crash.
pub type Host {
  pub readonly instances: Map<Int, Instance> = Map(),
  pub readonly next_id: Int = 0,
  pub readonly revision: Int = 0,
  pub readonly is_up: Bool = true,
}
  claim @next_id >= 0 and every id, _ in @instances { id < @next_id }
  claim every _, instance in @instances {
    instance.status != :ready or instance.ready_at <= @revision
  }

  // An instance that has gone never comes back.
  claim every method { @follows(old self) }

// Whether the host has this instance now, or could still start it.
pub spec fn Host.may_have(self, id: Int) -> Bool { id >= @next_id or @instances.has(id) }

pub spec fn Host.follows(self, earlier: Host) -> Bool {
  @next_id >= earlier.next_id
    and @revision >= earlier.revision
    and every id: Int { earlier.may_have(id) or not @may_have(id) }
}

pub spec fn Host.status_of(self, id: Int) -> Status? { @instances.get(id)?.status }

// Whether the host has this instance, and hasn't begun to stop it.
pub spec fn Host.runs(self, id: Int) -> Bool {
  @instances.get(id) is some(instance) and instance.status != :stopping
}

// The revision since which this instance has been ready, if it's ready now.
pub spec fn Host.ready_since(self, id: Int) -> Int? {
  if @instances.get(id) is some(instance) and instance.status == :ready {
    instance.ready_at
  } else {
    none
  }
}

// If this instance was ready then, it has been ever since. If it wasn't, any readiness came later.
pub spec fn Host.stays_ready(self, earlier: Host, id: Int) -> Bool {
  @ready_since(id) == earlier.ready_since(id)
    or (earlier.ready_since(id) is none
      and @ready_since(id) is some(since)
      and since > earlier.revision)
}

// A report may be out of date, but what it shows as gone has to be.
pub spec fn Host.agrees_with(self, report: Report) -> Bool {
  report.lists_only_below(@next_id)
    and every id: Int { not (report.shows_gone(id) and @may_have(id)) }
}

pub fn Host.new() -> Host { Host {} }

// Orders may come twice or out of turn, so they only speak for the ids below their `next_id`.
pub fn Host.obey(edit self, orders: Orders) {
  claim @next_id <= max(old @next_id, orders.next_id)

  // It stops just what it's told to, and leaves every other instance as it is.
  claim every id, instance in old @instances {
    if @is_up and orders.stops(id) {
      @status_of(id) == :stopping
    } else {
      @instances.get(id) == instance
    }
  }

  claim every id: Int {
    orders.stops(id) or @ready_since(id) == (old self).ready_since(id)
  }

  // It starts only what it's told to.
  claim every id, instance in @instances {
    (old @instances).has(id)
      or (instance.status == :starting and orders.wanted.get(id) == instance.version)
  }

  if not @is_up { return }

  for id, edit instance in @instances {
    invariant every other, was in old @instances {
      if not _rest.has(other) and orders.stops(other) {
        @status_of(other) == :stopping
      } else {
        @instances.get(other) == was
      }
    }

    if id < orders.next_id and not orders.wanted.has(id) and instance.status != :stopping {
      instance.enter(:stopping)
      @revision += 1
    }
  }

  if orders.next_id <= @next_id { return }
  for id, version in orders.wanted {
    if @next_id <= id < orders.next_id { @instances[id] = Instance { version } }
  }

  @next_id = orders.next_id
  @revision += 1
}

// Lets one tick pass. A version that isn't in `behaviors` has the default behavior.
pub fn Host.tick(edit self, behaviors: Map<Version, Behavior>) {
  // Time alone stops nothing, and makes nothing unready.
  claim every id: Int { @runs(id) == (old self).runs(id) }
  claim every id: Int { @stays_ready(old self, id) }

  var drained = Set<Int>()
  for id, edit instance in @instances {
    invariant every other: Int { @runs(other) == (old self).runs(other) }
    invariant every other in drained { not (old self).runs(other) }
    invariant @revision >= old @revision and every other: Int { @stays_ready(old self, other) }

    if not instance.is_changing() { continue }
    behavior = behaviors.get(instance.version) else Behavior {}
    instance.age += 1
    if instance.status == :starting and instance.age >= behavior.startup {
      instance.enter(if behavior.is_broken { :failed } else { :ready })
      @revision += 1
      instance.ready_at = proof_only(@revision)
    } else if instance.status == :stopping and instance.age >= behavior.drain {
      drained.add(id)
      @revision += 1
    }
  }

  @instances.retain((id, _) => not drained.has(id))
}

pub fn Host.report(self) -> Report {
  claim @agrees_with(result)
  claim result.revision == @revision
  claim every id: Int { result.statuses.get(id) == @status_of(id) }

  var statuses = Map<Int, Status>()
  for id, instance in @instances { statuses[id] = instance.status }
  Report { revision: @revision, next_id: @next_id, statuses }
}

// Whether nothing will change here without an order or a fault.
pub fn Host.is_idle(self) -> Bool { @instances.all((_, instance) => not instance.is_changing()) }

pub fn Host.crash(edit self) {
  @is_up = false
  @instances.clear()
  @revision += 1
}

pub fn Host.restart(edit self) { @is_up = true }

// Makes up to `most` ready instances of this version fail, and returns how many did.
pub fn Host.fail(edit self, version: Str, most: Int) -> Int {
  var failed = 0
  for _, edit instance in @instances {
    if failed < most and instance.version == version and instance.status == :ready {
      instance.enter(:failed)
      @revision += 1
      failed += 1
    }
  }

  failed
}

// Sends this version's failed instances through startup again.
pub fn Host.recover(edit self, version: Str) {
  claim every id: Int { @ready_since(id) == (old self).ready_since(id) }

  for _, edit instance in @instances {
    if instance.version == version and instance.status == :failed {
      instance.enter(:starting)
      @revision += 1
    }
  }
}
