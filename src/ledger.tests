fn report(revision: Int, next_id: Int, statuses: [(Int, Status)]) -> Report {
  Report { revision, next_id, statuses: Map.of(statuses, pair => pair) }
}

fn Ledger.states(self) -> List<State> { @entries.map((_, entry) => entry.state) }

fn ledger_of_one() -> Ledger {
  var ledger = Ledger()
  ledger.create("v1")
  ledger
}

test "a creation counts, and is ordered again, until the host reports on it" {
  var ledger = ledger_of_one()
  ledger.receive(report(1, 0, []))
  expect ledger.states() == [:unconfirmed] and ledger.is_waiting()
  expect ledger.orders() == Orders { next_id: 1, wanted: Map.of_pairs([(0, "v1")]) }

  ledger.receive(report(2, 1, [(0, :starting)]))
  expect ledger.states() == [:starting] and not ledger.is_waiting()
  ledger.receive(report(3, 1, [(0, :ready)]))
  expect ledger.states() == [:ready]
}

test "a retirement counts, and is ordered again, until the host reports it gone" {
  var ledger = ledger_of_one()
  ledger.retire(0)
  ledger.receive(report(1, 1, [(0, each(Status.all))]))
  expect ledger.states() == [:retiring] and ledger.is_waiting()
  expect ledger.orders() == Orders { next_id: 1, wanted: Map() }

  ledger.receive(report(2, 1, []))
  expect ledger.entries.is_empty()
}

test "an instance that was lost in a crash is struck out" {
  var ledger = ledger_of_one()
  ledger.receive(report(2, 1, []))
  expect ledger.entries.is_empty()
}

test "a report that was overtaken changes nothing" {
  var ledger = ledger_of_one()
  ledger.receive(report(3, 1, [(0, :failed)]))
  ledger.receive(report(2, 1, [(0, :ready)]))
  expect ledger.states() == [:failed]
}

test "a host is silent after the timeout, until it repeats its report" {
  var ledger = Ledger()
  for _ in 0..2 { ledger.tick(2) }
  expect not ledger.is_silent
  ledger.tick(2)
  expect ledger.is_silent
  ledger.receive(report(0, 0, []))
  expect not ledger.is_silent
}

// Lets ticks pass until the host counts as silent, and returns how many that took.
fn Ledger.wait_for_silence(edit self, timeout: Int) -> Int {
  var ticks = 0
  while not @is_silent {
    @tick(timeout)
    ticks += 1
  }

  ticks
}

test "each time a host comes back, it takes twice as long to go silent, however long it was away" {
  ticks_away = each(1, 500)
  var ledger = Ledger()
  for expected in [3, 6, 12] {
    expect ledger.wait_for_silence(2) == expected
    for _ in 0..ticks_away { ledger.tick(2) }
    for _ in 0..2 { ledger.receive(report(0, 0, [])) }
  }
}

test "a report that comes just in time doesn't lengthen the wait" {
  timeout = each(0, 2)
  var ledger = Ledger()
  _ = ledger.wait_for_silence(timeout)
  ledger.receive(report(0, 0, []))  // This is in the same tick, so nothing saw the silence.
  expect ledger.wait_for_silence(timeout) == timeout + 1
}

test "a report that was overtaken doesn't end a silence" {
  var ledger = Ledger()
  ledger.receive(report(3, 0, []))
  _ = ledger.wait_for_silence(2)
  ledger.receive(report(2, 0, []))
  expect ledger.is_silent
}

// A ledger whose wait has doubled this many times, the last of them just now.
fn back_from_silences(silences: Int, timeout: Int) -> Ledger {
  var ledger = Ledger()
  for _ in 0..silences {
    _ = ledger.wait_for_silence(timeout)
    ledger.tick(timeout)
    ledger.receive(report(1, 0, []))
  }

  ledger
}

test "1,000 ticks of reports that are only just in time undo any number of doublings" {
  timeout = each(0, 4, 999)
  var ledger = back_from_silences(each(1, 5), timeout)
  for tick in 1..=1000 {
    ledger.tick(timeout)
    if tick % (timeout + 1) == 0 { ledger.receive(report(1, 0, [])) }
  }

  expect ledger.wait_for_silence(timeout) == timeout + 1
}

test "a wait isn't shortened by time alone, by overtaken reports or by a late one" {
  var ledger = back_from_silences(4, 99)
  for _ in 0..1200 {
    ledger.tick(99)
    ledger.receive(report(0, 0, []))
  }

  expect ledger.ticks_until_silent(99) == 400
  for _ in 0..2 { ledger.receive(report(1, 0, [])) }
  expect ledger.wait_for_silence(99) == 1600
}
