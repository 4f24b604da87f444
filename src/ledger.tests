fn report(revision: Int, next_id: Int, statuses: [(Int, Status)]) -> Report {
  Report { revision, next_id, statuses: Map.of(statuses, pair => pair) }
}

fn Ledger.states(self) -> List<State> { @entries.map((_, entry) => entry.state) }

fn ledger_of_one() -> Ledger {
  var ledger = Ledger()
  ledger.create("v1")
  ledger
}

test "a creation counts, and is ordered again, until the host reports on it" {
  var ledger = ledger_of_one()
  ledger.receive(report(1, 0, []))
  expect ledger.states() == [:unconfirmed] and ledger.is_waiting()
  expect ledger.orders() == Orders { next_id: 1, wanted: Map.of_pairs([(0, "v1")]) }

  ledger.receive(report(2, 1, [(0, :starting)]))
  expect ledger.states() == [:unready] and not ledger.is_waiting()
  ledger.receive(report(3, 1, [(0, :ready)]))
  expect ledger.states() == [:ready]
}

test "a retirement counts, and is ordered again, until the host reports it gone" {
  var ledger = ledger_of_one()
  ledger.retire(0)
  ledger.receive(report(1, 1, [(0, each(Status.all))]))
  expect ledger.states() == [:retiring] and ledger.is_waiting()
  expect ledger.orders() == Orders { next_id: 1, wanted: Map() }

  ledger.receive(report(2, 1, []))
  expect ledger.entries.is_empty()
}

test "an instance that was lost in a crash is struck out" {
  var ledger = ledger_of_one()
  ledger.receive(report(2, 1, []))
  expect ledger.entries.is_empty()
}

test "a report that was overtaken changes nothing" {
  var ledger = ledger_of_one()
  ledger.receive(report(3, 1, [(0, :failing)]))
  ledger.receive(report(2, 1, [(0, :ready)]))
  expect ledger.states() == [:unready]
}

test "a host is silent after the timeout, until it repeats its report" {
  var ledger = Ledger()
  for _ in 0..2 { ledger.tick(2) }
  expect not ledger.is_silent
  ledger.tick(2)
  expect ledger.is_silent
  ledger.receive(report(0, 0, []))
  expect not ledger.is_silent
}
