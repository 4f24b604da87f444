// Sorts the ledgers' instances into groups, and counts them.
part of controller

// "New" is the version that's wanted now, and "old" is any other, however many releases overlap.
pub type Group =
  | unready_old
  | ready_old
  | failed_new
  | starting_new  // or unconfirmed, on a host that's answering
  | ready_new
  | stranded_new  // ordered on a host that went silent without confirming it
  | unknown
  | retiring

// A silent host's healthy instances are neither relied on nor retired. If they were taken for
// unready, a controller that was cut off from every host would retire the whole service.
table group_of(state: ledger.State, is_new: Bool, is_silent: Bool) -> Group {
  :retiring                            | _     | _    => :retiring
  :unconfirmed or :starting or :failed | false | _    => :unready_old
  :unconfirmed                         | true  | true => :stranded_new
  _                                    | _     | true => :unknown
  :ready                               | false | _    => :ready_old
  :ready                               | true  | _    => :ready_new
  :failed                              | true  | _    => :failed_new
  _                                    | _     | _    => :starting_new
}

// Every instance that may exist, including unconfirmed creations and retirements.
pub fn Controller.counted(self) -> Int {
  claim result == counted_in(@ledgers)

  @ledgers.sum(ledger => ledger.entries.size)
}

pub fn Controller.known_ready(self) -> Int {
  claim result == known_ready_in(@ledgers)
  claim if @has_only_ready_new() { result == counted_in(@ledgers) }

  @ledgers.sum(ledger => ledger.known_ready())
}

fn Controller.is_in(self, group: Group, ledger: Ledger, entry: Entry) -> Bool {
  group_of(entry.state, entry.version == @version, ledger.is_silent) == group
}

fn Controller.count_on(self, ledger: Ledger, group: Group) -> Int {
  claim result >= 0
  claim result <= ledger.entries.size
  claim (result == ledger.entries.size)
    == every _, entry in ledger.entries { @is_in(group, ledger, entry) }
  claim (result == 0) == every _, entry in ledger.entries { not @is_in(group, ledger, entry) }
  claim if group == :retiring { result == ledger.entries.size - unretired_on(ledger) }
  claim if group == :ready_new {
    result == if ledger.is_silent { 0 } else { version_reported_ready_on(ledger, @version) }
  }

  ledger.entries.count((_, entry) => @is_in(group, ledger, entry))
}

pub fn Controller.count(self, group: Group) -> Int {
  claim result >= 0
  claim if group == :retiring { result == counted_in(@ledgers) - unretired_in(@ledgers) }
  claim if group == :ready_new { result == version_known_ready_in(@ledgers, @version) }
  claim if group == :failed_new and result > 0 { know_of_failure(@ledgers, @version) }
  claim if result == 0 {
    every ledger in @ledgers {
      every _, entry in ledger.entries { not @is_in(group, ledger, entry) }
    }
  }

  claim (result == counted_in(@ledgers)) == every ledger in @ledgers {
    every _, entry in ledger.entries { @is_in(group, ledger, entry) }
  }

  @ledgers.sum(ledger => @count_on(ledger, group))
}

pub fn Controller.count_unready_new(self) -> Int { @count(:failed_new) + @count(:starting_new) }

// The unretired instances of the wanted version that silent hosts last reported ready.
fn Controller.count_silent_ready_new(self) -> Int {
  claim result
    == version_reported_ready_in(@ledgers, @version) - version_known_ready_in(@ledgers, @version)
  claim result >= 0

  @ledgers.sum(ledger => if ledger.is_silent {
    ledger.entries.count((_, entry) => entry.state == :ready and entry.version == @version)
  } else {
    0
  })
}

// Whether the host's instances are to be moved off it now. If not, they're treated like any others.
fn Controller.is_moving_off(self, ledger: Ledger) -> Bool {
  ledger.is_closed and not ledger.is_silent and @trial_size() is none
}

// The members of the group that are to be moved off their hosts.
pub fn Controller.count_to_move(self, group: Group) -> Int {
  claim result >= 0
  claim (result == 0) == every ledger in @ledgers {
    not @is_moving_off(ledger)
      or every _, entry in ledger.entries { not @is_in(group, ledger, entry) }
  }

  @ledgers.sum(ledger => if @is_moving_off(ledger) { @count_on(ledger, group) } else { 0 })
}

// Every order needs this count, so it takes one pass and not one for each group.
fn Controller.count_new_on(self, ledger: Ledger) -> Int {
  claim result
    == @count_on(ledger, :ready_new)
      + @count_on(ledger, :failed_new)
      + @count_on(ledger, :starting_new)

  if ledger.is_silent { return 0 }
  ledger.entries.count((_, entry) => entry.state != :retiring and entry.version == @version)
}

// This leaves out those that are to be moved or on silent hosts, so they're replaced as far as the
// ceiling allows.
pub fn Controller.count_new(self) -> Int {
  claim result == @staying()

  @ledgers.sum(ledger => if @is_moving_off(ledger) { 0 } else { @count_new_on(ledger) })
}

// How many more of the wanted version to create, room permitting. A trial counts every one that may
// exist, even if it's retiring or its host is silent.
pub fn Controller.count_missing(self) -> Int {
  claim result
    == if @rollout.is_on_trial() {
      @rollout.canaries(@limits.desired) - version_counted_in(@ledgers, @version)
    } else {
      @limits.desired - @count_new()
    }

  size = @trial_size() else return @limits.desired - @count_new()
  size - @ledgers.sum(ledger => ledger.entries.count((_, entry) => entry.version == @version))
}

// How many healthy old instances to retire, floor permitting. A trial only displaces its own size.
pub fn Controller.count_displaced(self) -> Int {
  kept = if @trial_size() is some(size) { @limits.desired - size } else { 0 }
  @count(:ready_old) - kept
}
