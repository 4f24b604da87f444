// What the controller knows of one host. An instance is entered before it's ordered, and is struck
// out only when the host reports it gone, so the ledger never has fewer than the host does.
import ./protocol { Orders, Report, Status, Version }

// After this many ticks with no late report, a host goes back to the usual wait.
const ticks_to_forgive = 1000

pub type State =
  | unconfirmed  // ordered, but not yet in a report
  | starting
  | failed
  | ready
  | retiring  // told to stop, but not yet reported gone

pub data Entry { version: Version, state: State }

pub type Ledger {
  pub readonly entries: Map<Int, Entry> = Map(),
  pub readonly next_id: Int = 0,
  pub readonly revision: Int = 0,             // of the newest report
  pub readonly quiet_ticks: Int = 0,          // since the last report that wasn't out of date
  pub readonly is_silent: Bool = false,       // If so, the last report is too old to rely on.
  pub readonly is_closed: Bool = false,       // If so, nothing new is placed on the host.
  pub readonly is_noted_empty: Bool = false,  // A tick has found it empty since it closed.
  was_silent: Bool = false,                   // when this tick began
  leeway: Int = 1,                            // how many times the usual wait this host is given
  punctual_ticks: Int = 0,                    // since a report was last late or overdue
  pub readonly newest: ProofOnly<Report> =
    proof_only(Report { revision: 0, next_id: 0, statuses: Map() }),
}
  claim every id, _ in @entries { id < @next_id }
  claim every method { @follows(old self) }
  claim @newest.revision == @revision and @newest.lists_only_below(@next_id)

  // Until it's retired, an instance is known to be ready just if the newest report says so.
  claim every id, entry in @entries {
    entry.state == :retiring or (entry.state == :ready) == @newest.shows_ready(id)
  }

  // The same goes for having failed.
  claim every id, entry in @entries {
    entry.state == :retiring or (entry.state == :failed) == @newest.shows_failed(id)
  }

  claim if @is_noted_empty { @is_closed and @entries.is_empty() }
  claim @quiet_ticks >= 0
  claim if @has_been_punctual() { @leeway == 1 }

// Whether the latest report came 1,000 ticks or more after the last late one.
spec fn Ledger.has_been_punctual(self) -> Bool { @punctual_ticks - @quiet_ticks >= 1000 }

// The instances that were last reported ready and haven't been retired, for claims.
pub spec fn reported_ready_on(ledger: Ledger) -> Int {
  ledger.entries.values().count(entry => entry.state == :ready)
}

// Those are only known to be ready while the host is answering.
pub spec fn known_ready_on(ledger: Ledger) -> Int {
  if ledger.is_silent { 0 } else { reported_ready_on(ledger) }
}

// Every instance of this version that's counted, whatever its state.
pub spec fn version_counted_on(ledger: Ledger, version: Str) -> Int {
  ledger.entries.values().count(entry => entry.version == version)
}

// Whether this instance is counted now, or will be before it's ordered.
pub spec fn Ledger.allows_for(self, id: Int) -> Bool { id >= @next_id or @entries.has(id) }

// Whether this instance has been neither retired nor struck out. That includes those yet to come.
pub spec fn Ledger.wants(self, id: Int) -> Bool {
  id >= @next_id or (@entries.get(id) is some(entry) and entry.state != :retiring)
}

pub spec fn Ledger.keeps_all_of(self, earlier: Ledger) -> Bool {
  @next_id >= earlier.next_id and every id: Int { @allows_for(id) or not earlier.allows_for(id) }
}

pub spec fn Ledger.drops_only_gone(self, earlier: Ledger, report: Report) -> Bool {
  @next_id == earlier.next_id and every id: Int {
    @allows_for(id) or not earlier.allows_for(id) or report.shows_gone(id)
  }
}

// A retirement is never taken back.
pub spec fn Ledger.follows(self, earlier: Ledger) -> Bool {
  every id: Int { earlier.wants(id) or not @wants(id) }
}

pub spec fn Ledger.retires_none_since(self, earlier: Ledger) -> Bool {
  every id, entry in @entries {
    entry.state != :retiring or earlier.entries.get(id)?.state == :retiring
  }
}

// Nothing that the newest report shows as ready has been retired since then.
pub spec fn Ledger.spares_ready_since(self, earlier: Ledger) -> Bool {
  every id, entry in @entries {
    not (entry.state == :retiring and earlier.wants(id) and @newest.shows_ready(id))
  }
}

// No instance of this version that's starting or unconfirmed has been retired since then.
pub spec fn Ledger.spares_starting_since(self, earlier: Ledger, version: Str) -> Bool {
  every id, entry in @entries {
    is_starting = @newest.statuses.get(id) is none | some(:starting)
    not (entry.state == :retiring
      and earlier.wants(id)
      and entry.version == version
      and is_starting)
  }
}

pub spec fn Ledger.keeps_no_failed(self) -> Bool {
  every id, entry in @entries { entry.state == :retiring or not @newest.shows_failed(id) }
}

// Only creations and retirements have happened since then.
pub spec fn Ledger.has_no_news_since(self, earlier: Ledger) -> Bool {
  identical(@newest, earlier.newest)
    and @is_silent == earlier.is_silent
    and @keeps_closed_since(earlier)
    and (@has_noted_if_empty() or not earlier.has_noted_if_empty())
    and (every id, entry in earlier.entries { @entries.get(id)?.version == entry.version })
    and every id: Int { @allows_for(id) == earlier.allows_for(id) }
}

// The host is closed just if it was then, and if so, nothing has been placed on it since.
pub spec fn Ledger.keeps_closed_since(self, earlier: Ledger) -> Bool {
  @is_closed == earlier.is_closed
    and (not @is_closed or @next_id == earlier.next_id)
    and (@is_noted_empty or not earlier.is_noted_empty)
}

pub spec fn Ledger.has_noted_if_empty(self) -> Bool {
  @is_noted_empty == (@is_closed and @entries.is_empty())
}

// At most, the host has been closed or opened since then.
pub spec fn Ledger.knows_same_as(self, earlier: Ledger) -> Bool {
  identical(self, Ledger { ..earlier, is_closed: @is_closed, is_noted_empty: @is_noted_empty })
}

pub fn Ledger.new() -> Ledger { Ledger {} }

pub fn Ledger.close(edit self) { @is_closed = true }

pub fn Ledger.open(edit self) {
  @is_closed = false
  @is_noted_empty = false
}

fn Ledger.note_if_empty(edit self) { @is_noted_empty = @is_closed and @entries.is_empty() }

pub fn Ledger.create(edit self, version: Str) {
  proved require not @is_closed
  claim @keeps_all_of(old self)
  claim @has_no_news_since(old self) and @retires_none_since(old self)
  claim @entries.size == old @entries.size + 1
  claim known_ready_on(self) == known_ready_on(old self)
  claim version_counted_on(self, version) == version_counted_on(old self, version) + 1

  @entries[@next_id] = Entry { version, state: :unconfirmed }
  @next_id += 1
}

pub fn Ledger.retire(edit self, id: Int) {
  require @entries.has(id)
  claim @keeps_all_of(old self)
  claim @has_no_news_since(old self)
  claim (old @entries)[id].state == :ready or @spares_ready_since(old self)
  claim every version: Text {
    @spares_starting_since(old self, version)
      or ((old @entries)[id].version == version
        and (old @entries)[id].state is :unconfirmed | :starting)
  }

  claim @entries.size == old @entries.size
  claim every version: Text {
    version_counted_on(self, version) == version_counted_on(old self, version)
  }

  claim known_ready_on(self)
    == known_ready_on(old self) - Int(not @is_silent and (old @entries)[id].state == :ready)

  @entries[id].state = :retiring
}

table state_after(state: State, reported: Status?) -> State {
  :retiring | _             => :retiring
  _         | none          => :unconfirmed
  _         | some(:ready)  => :ready
  _         | some(:failed) => :failed
  _         | _             => :starting
}

// A host that comes back is given twice as long the next time. With a fixed timeout, a large fleet
// on a lossy network always has some silent hosts, and their instances are replaced without end.
// But a long wait hides a crash, so it only lasts while the host's reports are sometimes late.
fn Ledger.note_contact(edit self) {
  if @was_silent { @leeway *= 2 }
  if @punctual_ticks >= ticks_to_forgive { @leeway = 1 }
  @quiet_ticks = 0
  @is_silent = false
  @was_silent = false
}

pub fn Ledger.receive(edit self, report: Report) {
  proved require report.lists_only_below(@next_id)
  claim identical(@newest, if report.revision > old @revision { report } else { old @newest })
  claim @revision >= old @revision
  claim @drops_only_gone(old self, report) and @retires_none_since(old self)
  claim @entries.size <= old @entries.size
  claim @keeps_closed_since(old self)
  claim @has_noted_if_empty() or not (old self).has_noted_if_empty()

  if report.revision < @revision { return }
  @note_contact()
  if report.revision == @revision { return }

  @revision = report.revision
  @newest = proof_only(report)
  @entries.retain((id, _) => not report.shows_gone(id))
  for id, edit entry in @entries {
    entry.state = state_after(entry.state, report.statuses.get(id))
  }

  @note_if_empty()
}

// A host usually counts as silent after more than `timeout` ticks without a report.
fn usual_wait(timeout: Int) -> Int { timeout + 1 }

// If no report comes.
pub fn Ledger.ticks_until_silent(self, timeout: Int) -> Int {
  usual_wait(timeout) * @leeway - @quiet_ticks
}

// Lets one tick pass.
pub fn Ledger.tick(edit self, timeout: Int) {
  // A punctual host goes silent after exactly the usual wait, whatever happened to it before.
  claim if (old self).has_been_punctual() { @is_silent == (@quiet_ticks > timeout) }
  claim @keeps_closed_since(old self) and @has_noted_if_empty()

  @quiet_ticks += 1
  is_next_report_late = @quiet_ticks > usual_wait(timeout)
  @punctual_ticks = if is_next_report_late { 0 } else { @punctual_ticks + 1 }
  @was_silent = @is_silent
  @is_silent = @ticks_until_silent(timeout) <= 0
  @note_if_empty()
}

pub fn Ledger.known_ready(self) -> Int {
  if @is_silent { 0 } else { @entries.count((_, entry) => entry.state == :ready) }
}

// The orders that the host hasn't yet been seen to carry out.
pub fn Ledger.count_awaited(self) -> Int {
  claim result >= 0
  claim (result == 0) == every _, entry in @entries { entry.state is :starting | :failed | :ready }

  @entries.count((_, entry) => entry.state is :unconfirmed | :retiring)
}

pub fn Ledger.is_waiting(self) -> Bool { @count_awaited() > 0 }

pub fn Ledger.orders(self) -> Orders {
  // The orders ask for just the entries that aren't retiring.
  claim result.next_id == @next_id
  claim every id: Int {
    result.wanted.has(id) == (@entries.get(id) is some(entry) and entry.state != :retiring)
  }

  var wanted = Map<Int, Version>()
  for id, entry in @entries {
    if entry.state != :retiring { wanted[id] = entry.version }
  }

  Orders { next_id: @next_id, wanted }
}
