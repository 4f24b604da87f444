// The rules that the controller follows: which instance to create or retire next. It goes only by
// its ledgers, and never sees the hosts themselves.
import ./ledger { Entry, Ledger }
import ./protocol { Report, Version }

// The limit only keeps the arithmetic and the memory in bounds.
pub type Count = Int where 0 <= it <= 1_000_000

pub data Limits { desired: Count, surge: Count, unavailable: Count }

pub fn Limits.ceiling(self) -> Int { @desired + @surge }
pub fn Limits.floor(self) -> Int { max(@desired - @unavailable, 0) }

// "New" is the version that's wanted now, and "old" is any other, however many releases overlap.
pub type Group = unready_old | ready_old | unready_new | ready_new | unknown | retiring

// A silent host's healthy instances are neither relied on nor retired. If they were taken for
// unready, a controller that was cut off from every host would retire the whole service.
table group_of(state: ledger.State, is_new: Bool, is_silent: Bool) -> Group {
  :retiring                | _     | _    => :retiring
  :unconfirmed or :unready | false | _    => :unready_old
  _                        | _     | true => :unknown
  :ready                   | false | _    => :ready_old
  :ready                   | true  | _    => :ready_new
  _                        | _     | _    => :unready_new
}

pub type Action = create(Version) | retire(Version)

pub type Controller {
  pub limits: Limits,
  pub readonly version: Version,
  pub readonly capacity: Int?,         // the most instances that fit on one host
  pub readonly ledgers: List<Ledger>,  // one for each host
  earlier_versions: List<Version> = [],
}

pub fn Controller.new(version: Str, limits: Limits, hosts: Size, capacity: Int?) -> Controller {
  Controller { limits, version, capacity, ledgers: List.filled(hosts, Ledger()) }
}

pub fn Controller.release(edit self, version: Str) {
  if version == @version { return }
  @earlier_versions.push(@version)
  @version = version
}

// Undoes the latest release that still stands. Returns false if there's none.
pub fn Controller.roll_back(edit self) -> Bool {
  @version = @earlier_versions.pop() else return false
  true
}

pub fn Controller.receive(edit self, host: Size, report: Report) { @ledgers[host].receive(report) }

pub fn Controller.tick(edit self, timeout: Int) {
  for edit ledger in @ledgers { ledger.tick(timeout) }
}

// Every instance that may exist, including unconfirmed creations and retirements.
pub fn Controller.counted(self) -> Int { @ledgers.sum(ledger => ledger.entries.size) }

pub fn Controller.known_ready(self) -> Int {
  @ledgers.sum(ledger => if ledger.is_silent { 0 } else { ledger.count_ready() })
}

fn Controller.is_in(self, group: Group, ledger: Ledger, entry: Entry) -> Bool {
  group_of(entry.state, entry.version == @version, ledger.is_silent) == group
}

fn Controller.count_on(self, ledger: Ledger, group: Group) -> Int {
  ledger.entries.count((_, entry) => @is_in(group, ledger, entry))
}

pub fn Controller.count(self, group: Group) -> Int {
  @ledgers.sum(ledger => @count_on(ledger, group))
}

// This leaves out those on silent hosts, so they're replaced as far as the ceiling allows.
pub fn Controller.count_new(self) -> Int { @count(:ready_new) + @count(:unready_new) }

pub fn Controller.is_done(self) -> Bool { @counted() == @count(:ready_new) == @limits.desired }

// Returns the emptiest host that's answering and has room.
pub fn Controller.host_with_room(self) -> Size? {
  host = try @ledgers.find_min_by(ledger => (ledger.is_silent, ledger.entries.size))
  ledger = @ledgers[host]
  is_full = @capacity is some(most) and ledger.entries.size >= most
  if ledger.is_silent or is_full { none } else { host }
}

fn Controller.group_to_shrink(self) -> Group? {
  if @count(:unready_old) > 0 { return :unready_old }

  can_spare_ready = @known_ready() > @limits.floor()
  if can_spare_ready and @count(:ready_old) > 0 { return :ready_old }

  // The rest is for when the limits were lowered, or a silent host has come back.
  has_too_many_new = @count_new() > @limits.desired
  stays_over_ceiling = @counted() - @count(:retiring) > @limits.ceiling()
  if (has_too_many_new or stays_over_ceiling) and @count(:unready_new) > 0 { return :unready_new }
  if has_too_many_new and can_spare_ready { return :ready_new }
  none
}

// Takes the newest member of the group from the host that has the most of them.
fn Controller.retire_one(edit self, group: Group) -> Version {
  host = @ledgers.find_max_by(ledger => @count_on(ledger, group)) else panic("there are no hosts")
  ledger = @ledgers[host]
  id = ledger.entries.keys().last_where(id => @is_in(group, ledger, ledger.entries[id]))
    else panic("the group is empty")
  @ledgers[host].retire(id)
  @ledgers[host].entries[id].version
}

// Orders one creation or retirement, or returns none if it has to wait.
pub fn Controller.step(edit self) -> Action? {
  if @group_to_shrink() is some(group) { return :retire(@retire_one(group)) }
  if @count_new() >= @limits.desired or @counted() >= @limits.ceiling() { return none }

  host = try @host_with_room()
  @ledgers[host].create(@version)
  :create(@version)
}

// Orders all that the limits allow for now. That's one wave.
pub fn Controller.reconcile(edit self) -> List<Action> {
  var actions = List<Action>()
  while @step() is some(action) { actions.push(action) }
  actions
}
