fn orders(next_id: Int, ids: [Int]) -> Orders {
  Orders { next_id, wanted: Map.of(ids, id => (id, "v1")) }
}

fn Host.wait(edit self, ticks: Int, behavior: Behavior = Behavior {}) {
  for _ in 0..ticks { @tick(Map.of_pairs([("v1", behavior)])) }
}

fn Host.statuses(self) -> List<Status> { @report().statuses.values() }

test "an instance starts, becomes ready, drains and goes" {
  behavior = Behavior { startup: 2, drain: 3 }
  var host = Host()
  host.obey(orders(1, [0]))
  host.wait(1, behavior)
  expect host.statuses() == [:starting] and not host.is_idle()
  host.wait(1, behavior)
  expect host.statuses() == [:ready] and host.is_idle()

  host.obey(orders(1, []))
  host.wait(2, behavior)
  host.obey(orders(1, []))  // A repeat doesn't begin the drain again.
  expect host.statuses() == [:stopping] and not host.report().shows_gone(0)
  host.wait(1, behavior)
  expect host.report().shows_gone(0)
}

test "a broken version never becomes ready" {
  var host = Host()
  host.obey(orders(1, [0]))
  host.wait(9, Behavior { is_broken: true })
  expect host.statuses() == [:failed]
}

test "a creation that arrives after its retirement starts nothing" {
  var host = Host()
  host.obey(orders(1, []))
  host.obey(orders(1, [0]))
  expect host.instances.is_empty()
}

test "late orders don't stop an instance that they never knew of" {
  var host = Host()
  host.obey(orders(2, [0, 1]))
  host.obey(orders(1, [0]))
  expect host.statuses() == [:starting, :starting]
}

test "a crash loses every instance for good, and a host that's down takes no orders" {
  var host = Host()
  host.obey(orders(1, [0]))
  host.crash()
  host.obey(orders(2, [0, 1]))
  expect host.instances.is_empty()
  host.restart()
  host.obey(orders(2, [0, 1]))
  expect host.instances.keys() == [1]
}

test "instances can fail and recover" {
  var host = Host()
  host.obey(orders(3, [0, 1, 2]))
  host.wait(3)
  expect host.fail("v2", 2) == 0 and host.fail("v1", 2) == 2
  expect host.statuses() == [:failed, :failed, :ready]
  host.recover("v2")
  expect host.statuses() == [:failed, :failed, :ready]
  host.recover("v1")
  host.wait(3)
  expect host.statuses() == [:ready, :ready, :ready]
}

type Id = Int where 0 <= it <= 4
type Step = obey(Id, List<Id>) | tick | crash | restart | fail | recover

test "a report that says something new has a higher revision" (steps: List<Step>) {
  var host = Host()
  for step in steps {
    before = host.report()
    match step {
      :obey(next_id, ids) => host.obey(orders(next_id, ids.map(id => Int(id))))
      :tick => host.wait(1, Behavior { startup: 1 })
      :crash => host.crash()
      :restart => host.restart()
      :fail => _ = host.fail("v1", 1)
      :recover => host.recover("v1")
    }

    expect host.report() == before or host.revision > before.revision
  }
}
