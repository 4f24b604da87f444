// The rules that the controller follows: which instance to create or retire next. It goes only by
// its ledgers, and never sees the hosts themselves.
import ./ledger { Entry, Ledger, confirmed_on, ready_on, version_on }
import ./limits { Count, Limits }
import ./protocol { Report, Version }
import ./rollout { Guard, Rollout }

// "New" is the version that's wanted now, and "old" is any other, however many releases overlap.
pub type Group =
  | unready_old
  | ready_old
  | failed_new
  | starting_new  // or unconfirmed, on a host that's answering
  | ready_new
  | stranded_new  // ordered on a host that went silent without confirming it
  | unknown
  | retiring

// A silent host's healthy instances are neither relied on nor retired. If they were taken for
// unready, a controller that was cut off from every host would retire the whole service.
table group_of(state: ledger.State, is_new: Bool, is_silent: Bool) -> Group {
  :retiring                            | _     | _    => :retiring
  :unconfirmed or :starting or :failed | false | _    => :unready_old
  :unconfirmed                         | true  | true => :stranded_new
  _                                    | _     | true => :unknown
  :ready                               | false | _    => :ready_old
  :ready                               | true  | _    => :ready_new
  :failed                              | true  | _    => :failed_new
  _                                    | _     | _    => :starting_new
}

pub type Cause = failed | deadline

pub type Action =
  | create(Version)
  | retire(Version)
  | pass(Version)
  | abort(Version, Cause)
  | roll_back_to(Version)

pub data Release { version: Version, rollout: Rollout }

pub type Controller {
  pub limits: Limits,
  pub readonly version: Version,
  pub readonly rollout: Rollout,       // of that version
  pub readonly capacity: Int?,         // the most instances that fit on one host
  pub readonly ledgers: List<Ledger>,  // one for each host
  pub readonly has_ever_aborted: Bool = false,
  pub readonly is_backed_out: Bool = false,  // An abort was the last thing to set the version.
  earlier_releases: List<Release> = [],
}
  claim every ledger in @ledgers { fits(ledger.entries.size, @capacity) }

// The claims' own terms, which are written from the spec and share nothing with the code.
pub spec fn fits(count: Int, capacity: Int?) -> Bool {
  if capacity is some(most) { count <= max(most, 0) } else { true }
}

pub spec fn total_in(ledgers: [Ledger]) -> Int { ledgers.sum(ledger => ledger.entries.size) }

pub spec fn confirmed_in(ledgers: [Ledger]) -> Int { ledgers.sum(ledger => confirmed_on(ledger)) }

pub spec fn ready_in(ledgers: [Ledger]) -> Int { ledgers.sum(ledger => ready_on(ledger)) }

spec fn version_in(ledgers: [Ledger], version: Str) -> Int {
  ledgers.sum(ledger => version_on(ledger, version))
}

// The unretired instances of this version that were last reported ready.
spec fn reported_ready_on(ledger: Ledger, version: Str) -> Int {
  ledger.entries.values().count(entry => entry.state == :ready and entry.version == version)
}

spec fn reported_ready_in(ledgers: [Ledger], version: Str) -> Int {
  ledgers.sum(ledger => reported_ready_on(ledger, version))
}

spec fn known_ready_in(ledgers: [Ledger], version: Str) -> Int {
  ledgers.sum(ledger => if ledger.is_silent { 0 } else { reported_ready_on(ledger, version) })
}

spec fn wanted_on(ledger: Ledger) -> Int {
  ledger.entries.values().count(entry => entry.state != :retiring)
}

spec fn wanted_in(ledgers: [Ledger]) -> Int { ledgers.sum(ledger => wanted_on(ledger)) }

// An unconfirmed creation is ordered again every tick, so it has to fit under today's ceiling,
// along with all else that hasn't been retired.
pub spec fn creations_fit(ledgers: [Ledger], limits: Limits) -> Bool {
  wanted_in(ledgers) <= limits.desired + limits.surge or every ledger in ledgers {
    every _, entry in ledger.entries { entry.state != :unconfirmed }
  }
}

pub spec fn has_no_unready_old(ledgers: [Ledger], version: Str) -> Bool {
  every ledger in ledgers {
    every _, entry in ledger.entries {
      entry.version == version or entry.state is :ready | :retiring
    }
  }
}

pub spec fn keep_all_of(ledgers: [Ledger], earlier: [Ledger]) -> Bool {
  ledgers.size == earlier.size and every host, ledger in ledgers {
    ledger.keeps_all_of(earlier[host]) and ledger.follows(earlier[host])
  }
}

pub spec fn have_no_news(ledgers: [Ledger], earlier: [Ledger]) -> Bool {
  ledgers.size == earlier.size
    and every host, ledger in ledgers { ledger.has_no_news_since(earlier[host]) }
}

pub spec fn retire_none(ledgers: [Ledger], earlier: [Ledger]) -> Bool {
  ledgers.size == earlier.size
    and every host, ledger in ledgers { ledger.retires_none_since(earlier[host]) }
}

pub spec fn create_none(ledgers: [Ledger], earlier: [Ledger]) -> Bool {
  ledgers.size == earlier.size
    and every host, ledger in ledgers { ledger.next_id == earlier[host].next_id }
}

// Nothing has been placed on a closed host since then, and those that are empty have been noted.
pub spec fn keep_closed(ledgers: [Ledger], earlier: [Ledger]) -> Bool {
  ledgers.size == earlier.size and every host, ledger in ledgers {
    ledger.keeps_closed_since(earlier[host]) and ledger.has_noted_vacancy()
  }
}

// If anything has been created on trial since then, its version is still within the canary count.
pub spec fn Controller.keeps_to_canaries(self, earlier: [Ledger]) -> Bool {
  not @rollout.is_on_trial()
    or create_none(@ledgers, earlier)
    or version_in(@ledgers, @version) <= @rollout.canaries(@limits.desired)
}

// If an instance that's reported ready has been retired since then, its host is answering, and the
// known ready count is still at the floor or above it.
pub spec fn keep_floor(ledgers: [Ledger], earlier: [Ledger], limits: Limits) -> Bool {
  ledgers.size == earlier.size and every host, ledger in ledgers {
    ledger.spares_ready_since(earlier[host])
      or (not ledger.is_silent and ready_in(ledgers) >= limits.desired - limits.unavailable)
  }
}

// If a starting or unconfirmed instance of this version has been retired since then, so has every
// instance that an answering host last reported as failed.
pub spec fn retire_failed_first(ledgers: [Ledger], earlier: [Ledger], version: Str) -> Bool {
  ledgers.size == earlier.size and every host, ledger in ledgers {
    ledger.spares_starting_since(earlier[host], version) or keep_no_failed(ledgers)
  }
}

spec fn keep_no_failed(ledgers: [Ledger]) -> Bool {
  every ledger in ledgers { ledger.is_silent or ledger.keeps_no_failed() }
}

// An unretired instance of this version was last reported as failed, by a host that's answering.
pub spec fn know_of_failure(ledgers: [Ledger], version: Str) -> Bool {
  not every ledger in ledgers {
    ledger.is_silent
      or every _, entry in ledger.entries { entry.version != version or entry.state != :failed }
  }
}

pub spec fn Controller.wants_same_as(self, earlier: Controller) -> Bool {
  @version == earlier.version and identical(@earlier_releases, earlier.earlier_releases)
}

// The same release is wanted, one tick later.
pub spec fn Controller.goes_on_from(self, earlier: Controller) -> Bool {
  @wants_same_as(earlier) and @rollout.is_a_tick_after(earlier.rollout)
}

// Releases have been undone since then, just as far as the latest one that had finished.
pub spec fn Controller.has_backed_out_of(self, earlier: Controller) -> Bool {
  standing = earlier.earlier_releases
  landing = @earlier_releases.size
  landing < standing.size
    and identical(@earlier_releases[..], standing[..landing])
    and @version == standing[landing].version
    and @rollout.stage == :finished
    and standing[landing].rollout.stage == :finished
    and every later in landing + 1..standing.size { standing[later].rollout.stage != :finished }
}

// Every instance that's counted is of the wanted version, and is known to be ready.
pub spec fn Controller.has_only_ready_new(self) -> Bool {
  every ledger in @ledgers {
    every _, entry in ledger.entries {
      entry.state == :ready and entry.version == @version and not ledger.is_silent
    }
  }
}

pub spec fn Controller.counts_none_on_closed(self) -> Bool {
  every ledger in @ledgers { not ledger.is_closed or ledger.entries.is_empty() }
}

// The unretired instances of the wanted version that can be relied on to stay where they are.
spec fn Controller.staying_on(self, ledger: Ledger) -> Int {
  if ledger.is_silent or (ledger.is_closed and not @rollout.is_on_trial()) { return 0 }
  ledger.entries.values().count(entry => entry.state != :retiring and entry.version == @version)
}

pub spec fn Controller.staying(self) -> Int { @ledgers.sum(ledger => @staying_on(ledger)) }

// Unless a trial holds them up, all of an answering, closed host's instances are retired, but for
// ready ones that the floor needs, and starting ones while a failed one is kept.
pub spec fn Controller.has_moved_all(self) -> Bool {
  @rollout.is_on_trial() or every ledger in @ledgers {
    not ledger.is_closed or ledger.is_silent or every _, entry in ledger.entries {
      match entry.state {
        :retiring => true
        :failed => false
        :ready => ready_in(@ledgers) <= max(@limits.desired - @limits.unavailable, 0)
        :starting | :unconfirmed => know_of_failure(@ledgers, @version)
      }
    }
  }
}

// This is how a wave leaves the controller.
pub spec fn Controller.has_ordered_all(self) -> Bool {
  @group_to_shrink() is none
    and has_no_unready_old(@ledgers, @version)
    and @has_moved_all()
    and (@staying() <= @limits.desired or ready_in(@ledgers) <= @limits.desired)
    and (@count_missing() <= 0 or @counted() >= @limits.ceiling() or @host_with_room() is none)
}

pub fn Controller.new(version: Str, limits: Limits, hosts: Size, capacity: Int?) -> Controller {
  rollout = Rollout.of_first_version()
  Controller { limits, version, rollout, capacity, ledgers: List.filled(hosts, Ledger()) }
}

pub fn Controller.release(edit self, version: Str, guard: Guard? = none) {
  if version == @version { return }
  @earlier_releases.push(Release { version: @version, rollout: @rollout })
  @version = version
  @rollout = Rollout(guard)
  @is_backed_out = false
}

// Undoes the latest release that still stands. Returns false if there's none.
pub fn Controller.roll_back(edit self) -> Bool {
  earlier = @earlier_releases.pop() else return false
  @version = earlier.version
  @rollout = earlier.rollout.resumed()
  @is_backed_out = false
  true
}

// Undoes releases back to the latest one that finished.
fn Controller.abort(edit self, cause: Cause) -> List<Action> {
  proved require @rollout.stage != :finished
  claim @has_backed_out_of(old self) and @is_backed_out
  claim identical(@ledgers, old @ledgers) and @limits == old @limits

  aborted = @version
  spec standing = @earlier_releases
  while @rollout.stage != :finished {
    invariant identical(@earlier_releases[..], standing[..@earlier_releases.size])

    // The wanted release is the one that was last taken off the list, if any has been.
    invariant if standing.get(@earlier_releases.size) is some(release) {
      @version == release.version
        and (@rollout.stage == :finished) == (release.rollout.stage == :finished)
    } else {
      @rollout.stage != :finished
    }

    if not @roll_back() { panic("the first version counts as finished") }
  }

  @has_ever_aborted = true
  @is_backed_out = true
  [:abort(aborted, cause), :roll_back_to(@version)]
}

pub fn Controller.close(edit self, host: Size) { @ledgers[host].close() }
pub fn Controller.open(edit self, host: Size) { @ledgers[host].open() }

pub fn Controller.receive(edit self, host: Size, report: Report) {
  proved require host < @ledgers.size and report.lists_only_below(@ledgers[host].next_id)

  @ledgers[host].receive(report)
}

pub fn Controller.tick(edit self, timeout: Int) {
  claim keep_all_of(@ledgers, old @ledgers)
  claim retire_none(@ledgers, old @ledgers) and create_none(@ledgers, old @ledgers)
  claim keep_closed(@ledgers, old @ledgers)
  claim @limits == old @limits and total_in(@ledgers) == total_in(old @ledgers)

  for edit ledger in @ledgers { ledger.tick(timeout) }
}

// Every instance that may exist, including unconfirmed creations and retirements.
pub fn Controller.counted(self) -> Int {
  claim result == total_in(@ledgers)

  @ledgers.sum(ledger => ledger.entries.size)
}

pub fn Controller.known_ready(self) -> Int {
  claim result == ready_in(@ledgers)
  claim if @has_only_ready_new() { result == total_in(@ledgers) }

  @ledgers.sum(ledger => if ledger.is_silent { 0 } else { ledger.count_ready() })
}

fn Controller.is_in(self, group: Group, ledger: Ledger, entry: Entry) -> Bool {
  group_of(entry.state, entry.version == @version, ledger.is_silent) == group
}

fn Controller.count_on(self, ledger: Ledger, group: Group) -> Int {
  claim result >= 0
  claim result <= ledger.entries.size
  claim (result == ledger.entries.size)
    == every _, entry in ledger.entries { @is_in(group, ledger, entry) }
  claim (result == 0) == every _, entry in ledger.entries { not @is_in(group, ledger, entry) }
  claim if group == :retiring { result == ledger.entries.size - wanted_on(ledger) }
  claim if group == :ready_new {
    result == if ledger.is_silent { 0 } else { reported_ready_on(ledger, @version) }
  }

  ledger.entries.count((_, entry) => @is_in(group, ledger, entry))
}

pub fn Controller.count(self, group: Group) -> Int {
  claim result >= 0
  claim if group == :retiring { result == total_in(@ledgers) - wanted_in(@ledgers) }
  claim if group == :ready_new { result == known_ready_in(@ledgers, @version) }
  claim if group == :failed_new and result > 0 { know_of_failure(@ledgers, @version) }
  claim if result == 0 {
    every ledger in @ledgers {
      every _, entry in ledger.entries { not @is_in(group, ledger, entry) }
    }
  }

  claim (result == total_in(@ledgers)) == every ledger in @ledgers {
    every _, entry in ledger.entries { @is_in(group, ledger, entry) }
  }

  @ledgers.sum(ledger => @count_on(ledger, group))
}

pub fn Controller.count_unready_new(self) -> Int { @count(:failed_new) + @count(:starting_new) }

// The unretired instances of the wanted version that silent hosts last reported ready.
fn Controller.count_unheard_new(self) -> Int {
  claim result == reported_ready_in(@ledgers, @version) - known_ready_in(@ledgers, @version)
  claim result >= 0

  @ledgers.sum(ledger => if ledger.is_silent {
    ledger.entries.count((_, entry) => entry.state == :ready and entry.version == @version)
  } else {
    0
  })
}

// Whether the host's instances are to be moved off it now. If not, they're treated like any others.
fn Controller.is_vacating(self, ledger: Ledger) -> Bool {
  ledger.is_closed and not ledger.is_silent and @trial_size() is none
}

// The members of the group that are to be moved off their hosts.
pub fn Controller.count_leaving(self, group: Group) -> Int {
  claim result >= 0
  claim (result == 0) == every ledger in @ledgers {
    not @is_vacating(ledger)
      or every _, entry in ledger.entries { not @is_in(group, ledger, entry) }
  }

  @ledgers.sum(ledger => if @is_vacating(ledger) { @count_on(ledger, group) } else { 0 })
}

// Every order needs this count, so it takes one pass and not one for each group.
fn Controller.count_new_on(self, ledger: Ledger) -> Int {
  claim result
    == @count_on(ledger, :ready_new)
      + @count_on(ledger, :failed_new)
      + @count_on(ledger, :starting_new)

  if ledger.is_silent { return 0 }
  ledger.entries.count((_, entry) => entry.state != :retiring and entry.version == @version)
}

// This leaves out those that are leaving or on silent hosts, so they're replaced as far as the
// ceiling allows.
pub fn Controller.count_new(self) -> Int {
  claim result == @staying()

  @ledgers.sum(ledger => if @is_vacating(ledger) { 0 } else { @count_new_on(ledger) })
}

pub fn Controller.trial_size(self) -> Count? { @rollout.trial_size(@limits.desired) }

// How many more of the wanted version to create, room permitting. A trial counts every one that may
// exist, even if it's retiring or its host is silent.
pub fn Controller.count_missing(self) -> Int {
  claim result
    == if @rollout.is_on_trial() {
      @rollout.canaries(@limits.desired) - version_in(@ledgers, @version)
    } else {
      @limits.desired - @count_new()
    }

  size = @trial_size() else return @limits.desired - @count_new()
  size - @ledgers.sum(ledger => ledger.entries.count((_, entry) => entry.version == @version))
}

// How many healthy old instances to retire, floor permitting. A trial only displaces its own size.
pub fn Controller.count_displaced(self) -> Int {
  kept = if @trial_size() is some(size) { @limits.desired - size } else { 0 }
  @count(:ready_old) - kept
}

pub fn Controller.is_done(self) -> Bool {
  claim result
    == (@has_only_ready_new()
      and total_in(@ledgers) == @limits.desired
      and @counts_none_on_closed())

  @counted() == @count(:ready_new) == @limits.desired
    and @ledgers.all(ledger => not ledger.is_closed or ledger.entries.is_empty())
}

// Returns the emptiest host that's open, is answering and has room.
pub fn Controller.host_with_room(self) -> Size? {
  host =
    try @ledgers.find_min_by(ledger => (ledger.is_closed or ledger.is_silent, ledger.entries.size))
  ledger = @ledgers[host]
  is_full = @capacity is some(most) and ledger.entries.size >= most
  if ledger.is_closed or ledger.is_silent or is_full { none } else { host }
}

// The next group to retire from closed hosts, in the usual order.
fn Controller.group_to_move(self, can_spare_ready: Bool) -> Group? {
  claim result is none | some(:ready_old | :failed_new | :starting_new | :ready_new)
  claim if result is some(:ready_old | :ready_new) { can_spare_ready }
  claim if result == :starting_new { @count(:failed_new) == 0 }
  claim if result is none {
    @count_leaving(:failed_new) == 0
      and (@count_leaving(:starting_new) == 0 or @count(:failed_new) > 0)
      and (not can_spare_ready or @count_leaving(:ready_old) == @count_leaving(:ready_new) == 0)
  }

  if not @ledgers.any(ledger => @is_vacating(ledger)) { return none }
  if can_spare_ready and @count_leaving(:ready_old) > 0 { return :ready_old }
  if @count_leaving(:failed_new) > 0 { return :failed_new }

  // A starting instance is never retired while a failed one is kept, even on an open host.
  if @count_leaving(:starting_new) > 0 and @count(:failed_new) == 0 { return :starting_new }
  if can_spare_ready and @count_leaving(:ready_new) > 0 { return :ready_new }
  none
}

fn Controller.group_to_shrink(self) -> Group? {
  claim result != :unknown
  claim if result is none { creations_fit(@ledgers, @limits) }
  claim if result is none { @has_moved_all() }
  claim result == :unready_old or has_no_unready_old(@ledgers, @version)
  claim if result is some(:starting_new | :stranded_new) { keep_no_failed(@ledgers) }
  claim if result is some(:ready_old | :ready_new) {
    ready_in(@ledgers) > @limits.desired - @limits.unavailable
  }

  if @count(:unready_old) > 0 { return :unready_old }

  can_spare_ready = @known_ready() > @limits.floor()
  if @group_to_move(can_spare_ready) is some(group) { return group }
  if can_spare_ready and @count_displaced() > 0 { return :ready_old }

  // The rest is for when the limits were lowered, or a silent host has come back.
  has_too_many_new = @count_new() > @limits.desired
  stays_over_ceiling = @counted() - @count(:retiring) > @limits.ceiling()
  if has_too_many_new or stays_over_ceiling {
    if @count(:failed_new) > 0 { return :failed_new }
    if @count(:starting_new) > 0 { return :starting_new }
  }

  if stays_over_ceiling and @count(:stranded_new) > 0 { return :stranded_new }
  if has_too_many_new and can_spare_ready { return :ready_new }
  none
}

// Takes the newest member of the group from the host that has the most of them. Those that are
// leaving go first, except that all unready old instances rank alike.
fn Controller.retire_one(edit self, group: Group) -> Version {
  claim keep_all_of(@ledgers, old @ledgers)
  claim @limits == old @limits and @version == old @version
  claim total_in(@ledgers) == total_in(old @ledgers)
  claim ready_in(@ledgers) == ready_in(old @ledgers) - Int(group is :ready_old | :ready_new)
  claim have_no_news(@ledgers, old @ledgers) and create_none(@ledgers, old @ledgers)
  claim version_in(@ledgers, @version) == version_in(old @ledgers, @version)
  claim group == :unknown or every host, ledger in @ledgers {
    ledger.spares_ready_since((old @ledgers)[host])
      or (not ledger.is_silent and group is :ready_old | :ready_new)
  }

  claim group is :starting_new | :stranded_new | :unknown or every host, ledger in @ledgers {
    ledger.spares_starting_since((old @ledgers)[host], @version)
  }

  host = @ledgers.find_max_by(ledger => {
    count = @count_on(ledger, group)
    (count > 0 and group != :unready_old and @is_vacating(ledger), count)
  }) else panic("there are no hosts")

  ledger = @ledgers[host]
  id = ledger.entries.keys().last_where(id => @is_in(group, ledger, ledger.entries[id]))
    else panic("the group is empty")
  @ledgers[host].retire(id)
  @ledgers[host].entries[id].version
}

// Orders one creation or retirement, or returns none if it has to wait.
pub fn Controller.step(edit self) -> Action? {
  claim keep_all_of(@ledgers, old @ledgers) and have_no_news(@ledgers, old @ledgers)
  claim if result is none { identical(@ledgers, old @ledgers) and @has_ordered_all() }
  claim @limits == old @limits and @version == old @version

  // Nothing is created above the ceiling.
  claim total_in(@ledgers) <= max(total_in(old @ledgers), @limits.desired + @limits.surge)
  claim if result is none { creations_fit(@ledgers, @limits) }

  // No retirement takes the known ready count below the floor.
  claim ready_in(@ledgers) >= min(ready_in(old @ledgers), @limits.desired - @limits.unavailable)
  claim keep_floor(@ledgers, old @ledgers, @limits)

  // Until every unready old instance is retired, no healthy one is, and the controller doesn't
  // wait.
  claim if ready_in(@ledgers) < ready_in(old @ledgers) or result is none {
    has_no_unready_old(old @ledgers, @version)
  }

  // Failed instances go before starting ones.
  claim retire_failed_first(@ledgers, old @ledgers, @version)

  // Nothing is created above a trial's canary count.
  claim @keeps_to_canaries(old @ledgers)
  claim if create_none(@ledgers, old @ledgers) {
    version_in(@ledgers, @version) == version_in(old @ledgers, @version)
  }

  if @group_to_shrink() is some(group) { return :retire(@retire_one(group)) }
  if @count_missing() <= 0 or @counted() >= @limits.ceiling() { return none }

  host = try @host_with_room()
  @ledgers[host].create(@version)
  :create(@version)
}

// Judges the wanted release by this tick's reports.
pub fn Controller.judge(edit self) -> List<Action> {
  spec was = old @rollout
  claim identical(@ledgers, old @ledgers) and @limits == old @limits
  claim @goes_on_from(old self)
    or (was.guard is not none and @has_backed_out_of(old self) and @is_backed_out)
  claim @rollout.is_in_time()

  // A failure always aborts a guarded release, and nothing else does before its deadline.
  claim if was.guard is some(guard) {
    if know_of_failure(@ledgers, old @version) {
      @has_backed_out_of(old self)
    } else {
      @goes_on_from(old self) or (guard.deadline is some(ticks) and was.age >= ticks)
    }
  }

  // A release only finishes with the desired count known to be ready.
  claim if @goes_on_from(old self) and was.stage != :finished and @rollout.stage == :finished {
    0 < @limits.desired <= @count(:ready_new)
  }

  claim if @goes_on_from(old self) and was.is_on_trial() {
    canaries = was.canaries(@limits.desired)
    if reported_ready_in(@ledgers, @version) < canaries or @limits.desired == 0 {
      // A soak starts over if too few would be ready even with the silent hosts' instances.
      @rollout.stage == :gathering
    } else if known_ready_in(@ledgers, @version) < canaries {
      // A silence alone never starts a soak over, and a paused tick never counts toward one.
      @rollout.is_on_trial() and @rollout.soaked() == was.soaked()
    } else {
      // Any other tick counts, and the trial passes as soon as enough have.
      soaked = if was.soaked() is some(ticks) { ticks + 1 } else { 0 }
      if was.guard is some(guard) and soaked < guard.soak {
        @rollout.soaked() == soaked
      } else {
        not @rollout.is_on_trial()
      }
    }
  }

  if @rollout.stage == :finished { return [] }
  if @rollout.guard is not none and @count(:failed_new) > 0 { return @abort(:failed) }

  var actions = List<Action>()
  has_passed = @rollout.tick(@count(:ready_new), @count_unheard_new(), @limits.desired)
  if has_passed { actions.push(:pass(@version)) }
  if @rollout.is_overdue() { actions.append(@abort(:deadline)) }
  actions
}

// Orders all that the limits allow for now. That's one wave.
pub fn Controller.reconcile(edit self) -> List<Action> {
  claim keep_all_of(@ledgers, old @ledgers) and have_no_news(@ledgers, old @ledgers)
  claim @limits == old @limits and @version == old @version
  claim total_in(@ledgers) <= max(total_in(old @ledgers), @limits.desired + @limits.surge)
  claim creations_fit(@ledgers, @limits)
  claim ready_in(@ledgers) >= min(ready_in(old @ledgers), @limits.desired - @limits.unavailable)
  claim keep_floor(@ledgers, old @ledgers, @limits)
  claim has_no_unready_old(@ledgers, @version)
  claim retire_failed_first(@ledgers, old @ledgers, @version)
  claim @has_ordered_all()
  claim @keeps_to_canaries(old @ledgers)
  claim @wants_same_as(old self) and identical(@rollout, old @rollout)
  claim know_of_failure(old @ledgers, @version) or not know_of_failure(@ledgers, @version)

  var actions = List<Action>()
  while @step() is some(action) {
    invariant @version == old @version
    invariant keep_all_of(@ledgers, old @ledgers) and have_no_news(@ledgers, old @ledgers)
    invariant retire_failed_first(@ledgers, old @ledgers, @version)
    invariant @keeps_to_canaries(old @ledgers)

    actions.push(action)
  }

  actions
}
