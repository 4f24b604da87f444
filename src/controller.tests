import random
import ./protocol { Status }

// Has every host report that it carried out its orders, and that only `failed` versions aren't
// ready.
fn Controller.hear_all(edit self, failed: [Text] = []) {
  for host in 0..@ledgers.size {
    orders = @ledgers[host].orders()
    var statuses = Map<Int, Status>()
    for id, version in orders.wanted {
      statuses[id] = if failed.has(version) { :failed } else { :ready }
    }

    @receive(host, Report {
      revision: @ledgers[host].revision + 1,
      next_id: orders.next_id,
      statuses,
    })
  }
}

// Returns the next tick's decisions and wave, as in "passed -v1 +v2".
fn Controller.wave(edit self) -> Text {
  decisions = @judge()
  words = (decisions + @reconcile()).map(action => match action {
    :create(version) => "+{version}"
    :retire(version) => "-{version}"
    :pass(_) => "passed"
    :abort(_, cause) => cause.name
    :roll_back_to(version) => "<{version}"
  })

  words.join(" ")
}

// The ids that haven't been retired, by host, as in "[[0, 1], [1]]".
fn Controller.kept(self) -> Text { "{@ledgers.map(ledger => ledger.orders().wanted.keys())}" }

// Four ready instances of v1, on two hosts.
fn running(surge: Count, unavailable: Count, capacity: Int? = none) -> Controller {
  var controller = Controller("v1", Limits { desired: 4, surge, unavailable }, 2, capacity)
  _ = controller.reconcile()
  controller.hear_all()
  controller
}

// Releases and rollbacks

test "instances are spread over the hosts" {
  controller = running(surge: 1, unavailable: 1)
  expect controller.ledgers.map(ledger => ledger.entries.size) == [2, 2] and controller.is_done()
}

test "nothing is created on a full host" {
  var controller = running(surge: 2, unavailable: 0, capacity: 2)
  controller.release("v2")
  expect controller.wave() == ""
}

test "a release goes in waves that use the whole surge and unavailability" {
  var controller = running(surge: 1, unavailable: 1)
  controller.release("v2")
  for expected in ["-v1 +v2", "-v1 +v2", "-v1 +v2", "-v1 +v2"] {
    expect not controller.is_done()
    expect controller.wave() == expected
    controller.hear_all()
  }

  expect controller.is_done() and controller.wave() == ""
}

test "unconfirmed creations and retirements both count toward the ceiling" {
  var controller = running(surge: 2, unavailable: 1)
  controller.release("v2")
  expect controller.wave() == "-v1 +v2 +v2"
  expect controller.wave() == "" and controller.counted() == 6 and controller.known_ready() == 3
}

test "a third version takes the place of the unready second one before the healthy first" {
  var controller = running(surge: 2, unavailable: 0)
  controller.release("v2")
  expect controller.wave() == "+v2 +v2"
  controller.hear_all(failed: ["v2"])
  controller.release("v3")
  controller.limits.unavailable = 1
  expect controller.wave() == "-v2 -v2 -v1"
}

test "unready old instances are retired even below the floor" {
  var controller = running(surge: 0, unavailable: 0)
  controller.hear_all(failed: ["v1"])
  controller.release("v2")
  expect controller.wave() == "-v1 -v1 -v1 -v1"
}

test "a rollback keeps the instances that are left" {
  var controller = running(surge: 1, unavailable: 1)
  controller.release("v2")
  expect controller.wave() == "-v1 +v2"
  controller.hear_all(failed: ["v2"])
  expect controller.roll_back()
  expect controller.wave() == "-v2 +v1"
}

test "each rollback goes one release further back, and a repeated release isn't one" {
  var controller = running(surge: 1, unavailable: 1)
  for version in ["v2", "v3", "v3"] { controller.release(version) }
  expect controller.roll_back() and controller.version == "v2"
  expect controller.roll_back() and controller.version == "v1"
  expect not controller.roll_back() and controller.version == "v1"
}

// Resizing

test "resizing creates or retires just the difference" {
  var controller = running(surge: 1, unavailable: 3)
  controller.limits.desired = 6
  expect controller.wave() == "+v1 +v1"
  controller.limits.desired = 3
  expect controller.wave() == "-v1 -v1 -v1"
  expect controller.known_ready() == 3  // The two unconfirmed ones went first.
}

test "shrinking during a stuck release gets back under the ceiling" {
  var controller = running(surge: 3, unavailable: 0)
  controller.release("v2")
  expect controller.wave() == "+v2 +v2 +v2"
  controller.hear_all(failed: ["v2"])
  controller.limits = Limits { desired: 3, surge: 1, unavailable: 0 }
  expect controller.wave() == "-v1 -v2 -v2"
}

// An instance that isn't ready, and what its host last said of it, if anything.
data Unready { host: Size, id: Int, status: Status? }

test "a shrink takes failed instances first, by the fullest host, the lowest and then the newest" (
  seed: u32,
) {
  var rng = random.new(seed), unready = List<Unready>()
  var controller = Controller("v1", Limits { desired: 0, surge: 1, unavailable: 0 }, 3, none)
  for host in 0..3 {
    confirmed = rng.below(5)
    var statuses = Map<Int, Status>()
    for id in 0..confirmed + rng.below(2) {
      controller.ledgers[host].create("v1")
      if id < confirmed {
        statuses[id] = [Status.starting, :ready, :failed][rng.below(3)]
      }

      if statuses.get(id) != :ready { unready.push(Unready { host, id, status: statuses.get(id) }) }
    }

    controller.receive(host, Report { revision: 1, next_id: confirmed, statuses })
  }

  controller.limits.desired = controller.counted()
  while not unready.is_empty() {
    failed = unready.filter(instance => instance.status == :failed)
    kind = if failed.is_empty() { unready } else { failed }
    next = kind.sorted_by(instance => {
      (-kind.count(other => other.host == instance.host), instance.host, -instance.id)
    })[0]

    controller.limits.desired -= 1
    expect controller.wave() == "-v1"
    expect controller.ledgers[next.host].entries[next.id].state == :retiring
    unready.retain(instance => instance != next)
  }
}

// Silent hosts

test "a silent host's instances are replaced elsewhere, but still count toward the ceiling" {
  var controller = running(surge: 1, unavailable: 1)
  controller.ledgers[0].tick(0)
  expect controller.known_ready() == 2
  expect controller.wave() == "+v1"
  expect controller.ledgers.map(ledger => ledger.entries.size) == [2, 3]
}

test "a controller that hears from nobody retires nothing healthy" {
  var controller = running(surge: 4, unavailable: 4)
  controller.tick(0)
  controller.release("v2")
  expect controller.wave() == ""
}

test "a lower ceiling withdraws just as many of a silent host's creations as it has to" {
  var controller = running(surge: 1, unavailable: 0)
  controller.limits.desired = 10
  expect controller.wave() == "+v1 +v1 +v1 +v1 +v1 +v1"
  controller.ledgers[0].tick(0)

  // The answering host's go first, since it can really be made to stop them.
  controller.limits.desired = 5
  expect controller.wave() == "-v1 -v1 -v1 -v1"
  expect controller.ledgers.map(ledger => ledger.orders().wanted.size) == [4, 2]

  // Those that were reported ready are left alone, whatever the ceiling.
  controller.limits = Limits { desired: 0, surge: 0, unavailable: 0 }
  _ = controller.reconcile()
  expect controller.ledgers.map(ledger => ledger.orders().wanted.size) == [2, 0]
}

test "a lower ceiling takes an answering host's failed instances first, and leaves a silent one's" {
  var controller = running(surge: 0, unavailable: 0)
  controller.hear_all(failed: ["v1"])
  controller.limits.desired = 6
  expect controller.wave() == "+v1 +v1"
  controller.ledgers[0].tick(0)

  controller.limits.desired = 4
  expect controller.wave() == "-v1 -v1"
  expect controller.ledgers[1].orders().wanted.keys() == [2]

  controller.limits.desired = 0
  expect controller.wave() == "-v1 -v1"
  expect controller.ledgers[0].orders().wanted.keys() == [0, 1]
}

// Trials

test "a trial swaps only its canaries, and the rest follow when it passes" {
  var controller = running(surge: 4, unavailable: 4)
  controller.release("v2", Guard { canary: 1, soak: 2 })
  for expected in ["-v1 +v2", "", "", "passed -v1 -v1 -v1 +v2 +v2 +v2"] {
    expect controller.wave() == expected
    controller.hear_all()
  }
}

test "growth waits for a trial" {
  var controller = running(surge: 1, unavailable: 0)
  controller.release("v2", Guard { canary: 1 })
  controller.limits.desired = 8
  expect controller.wave() == "+v2"
}

test "a canary on a silent host isn't replaced" {
  var controller = running(surge: 4, unavailable: 0)
  controller.release("v2", Guard { canary: 1 })
  expect controller.wave() == "+v2"
  controller.ledgers[0].tick(0)
  expect controller.wave() == ""
}

test "a trial counts the retiring instances of an earlier release of its version" {
  var controller = running(surge: 4, unavailable: 0)
  controller.release("v2", Guard { canary: 2 })
  expect controller.wave() == "+v2 +v2"
  expect controller.roll_back() and controller.wave() == "-v2 -v2"
  controller.release("v2", Guard { canary: 3 })
  expect controller.wave() == "+v2"
  controller.hear_all()
  expect controller.wave() == "-v1 +v2 +v2"
}

test "a rollback tries a release afresh, unless it finished" {
  var controller = running(surge: 1, unavailable: 0)
  controller.release("v2", Guard { canary: 1 })
  waves = each(2, 10)
  for _ in 0..waves {
    _ = controller.wave()
    controller.hear_all()
  }

  expect controller.trial_size() is none
  controller.release("v3")
  expect controller.roll_back()
  expect (controller.trial_size() == 1) == (waves == 2)
}

// Aborts

test "a failure aborts a guarded release back to the latest one that finished" {
  var controller = running(surge: 4, unavailable: 0)
  controller.release("v2")
  for expected in ["+v2 +v2 +v2 +v2", "-v1 -v1 -v1 -v1"] {
    expect controller.wave() == expected
    controller.hear_all()
  }

  controller.release("v3")
  controller.release("v4", Guard { canary: 1 })
  expect controller.wave() == "+v4"
  controller.hear_all(failed: ["v4"])
  expect controller.wave() == "failed <v2 -v4"
  expect controller.roll_back() and controller.version == "v1"
}

test "a failure aborts a release after its trial, but not after it has finished" {
  var controller = running(surge: 4, unavailable: 0)
  controller.release("v2", Guard { canary: 1 })
  waves = each(2, 3)
  for _ in 0..waves {
    _ = controller.wave()
    controller.hear_all()
  }

  controller.hear_all(failed: ["v2"])
  expect controller.wave().starts_with("failed <v1") == (waves == 2)
}

test "a silent host's failure only aborts a release once that host answers" {
  var controller = running(surge: 1, unavailable: 0)
  controller.release("v2", Guard { canary: 1 })
  expect controller.wave() == "+v2"
  controller.hear_all(failed: ["v2"])
  controller.ledgers[0].tick(0)
  expect controller.wave() == ""
  controller.hear_all(failed: ["v2"])
  expect controller.wave() == "failed <v1 -v2"
}

test "a release can pass and miss its deadline in one tick" {
  var controller = running(surge: 1, unavailable: 0)
  controller.release("v2", Guard { canary: 1, deadline: 1 })
  expect controller.wave() == "+v2"
  controller.hear_all()
  expect controller.wave() == "passed deadline <v1 -v2"
}

test "a rollback begins a deadline afresh" {
  var controller = running(surge: 0, unavailable: 0)
  controller.release("v2", Guard { deadline: 2 })
  for _ in 0..2 { expect controller.wave() == "" }
  controller.release("v3")
  for _ in 0..5 { expect controller.wave() == "" }
  expect controller.roll_back()
  for expected in ["", "", "deadline <v1"] { expect controller.wave() == expected }
}

// Closed hosts

test "nothing is created on a closed host until it's opened" {
  var controller = Controller("v1", Limits { desired: 3, surge: 0, unavailable: 0 }, 2, 2)
  controller.close(0)
  expect controller.wave() == "+v1 +v1"
  expect controller.ledgers.map(ledger => ledger.entries.size) == [0, 2]
  controller.open(0)
  expect controller.wave() == "+v1"
}

test "with none unavailable, a closed host's instances are replaced before they're retired" {
  var controller = running(surge: 1, unavailable: 0)
  controller.close(1)
  for expected in ["+v1", "-v1", "+v1", "-v1"] {
    expect not controller.is_done() and controller.wave() == expected
    controller.hear_all()
  }

  expect controller.is_done() and controller.kept() == "[[0, 1, 2, 3], []]"
}

test "a closed host's instances go after unready old ones, and before healthy old ones elsewhere" {
  var controller = running(surge: 0, unavailable: 2)
  controller.ledgers[0].create("v0")
  controller.ledgers[1].create("v2")
  controller.release("v2")
  controller.close(1)
  expect controller.wave() == "-v0 -v1 -v1 -v2" and controller.kept() == "[[0, 1], []]"
}

test "a closed host's starting instance waits while a failed one is kept elsewhere" {
  var controller = running(surge: 0, unavailable: 4)
  controller.ledgers[1].create("v1")
  statuses = Map.of_pairs([(0, Status.failed), (1, :ready)])
  controller.receive(0, Report { revision: 2, next_id: 2, statuses })
  controller.close(1)
  expect controller.wave() == "-v1 -v1" and controller.kept() == "[[0, 1], [2]]"

  controller.hear_all()
  expect controller.wave() == "-v1 +v1" and controller.kept() == "[[0, 1, 2], []]"
}

test "a closed host's failed instances are retired and replaced, even below the floor" {
  var controller = running(surge: 2, unavailable: 0)
  controller.hear_all(failed: ["v1"])
  controller.close(1)
  expect controller.wave() == "-v1 -v1 +v1 +v1" and controller.kept() == "[[0, 1, 2, 3], []]"
}

test "instances on a closed host can still finish or abort a guarded release" {
  var controller = running(surge: 4, unavailable: 0)
  controller.release("v2", Guard { canary: 1, deadline: 2 })
  for _ in 0..2 {
    _ = controller.wave()
    controller.hear_all()
  }

  controller.close(1)
  has_failed = each(false, true)
  if has_failed {
    statuses = Map.of(controller.ledgers[1].entries.keys(), id => (id, Status.failed))
    controller.receive(1, Report { revision: 9, next_id: 4, statuses })
  }

  expect controller.wave().starts_with("failed <v1") == has_failed
  expect controller.version == if has_failed { "v1" } else { "v2" }
  expect controller.rollout.stage == :finished
}

test "opening a host stops the move, and moves nothing back" {
  var controller = running(surge: 1, unavailable: 1)
  controller.close(1)
  expect controller.wave() == "-v1 +v1"
  controller.hear_all()
  controller.open(1)
  expect controller.wave() == "" and controller.is_done()
  expect controller.kept() == "[[0, 1, 2], [0]]"
}
