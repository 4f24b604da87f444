// Which instance to create or retire next.
part of controller

// Returns the emptiest host that's open, is answering and has room.
pub fn Controller.host_with_room(self) -> Size? {
  host =
    try @ledgers.find_min_by(ledger => (ledger.is_closed or ledger.is_silent, ledger.entries.size))
  ledger = @ledgers[host]
  is_full = @capacity is some(most) and ledger.entries.size >= most
  if ledger.is_closed or ledger.is_silent or is_full { none } else { host }
}

// What a retirement chooses among: a group's members on any host, or just those that are to be
// moved.
data Retirement { group: Group, is_move: Bool }

fn anywhere(group: Group) -> Retirement { Retirement { group, is_move: false } }
fn to_move(group: Group) -> Retirement { Retirement { group, is_move: true } }

// What to retire next from the closed hosts, in the usual order.
fn Controller.next_move(self, can_spare_ready: Bool) -> Retirement? {
  claim result?.group is none | some(:ready_old | :failed_new | :starting_new | :ready_new)
  claim if result?.group is some(:ready_old | :ready_new) { can_spare_ready }
  claim if result?.group == :starting_new { @count(:failed_new) == 0 }
  claim if result is none {
    @count_to_move(:failed_new) == 0
      and (@count_to_move(:starting_new) == 0 or @count(:failed_new) > 0)
      and (not can_spare_ready or @count_to_move(:ready_old) == @count_to_move(:ready_new) == 0)
  }

  if not @ledgers.any(ledger => @is_moving_off(ledger)) { return none }
  if can_spare_ready and @count_to_move(:ready_old) > 0 { return to_move(:ready_old) }
  if @count_to_move(:failed_new) > 0 { return to_move(:failed_new) }

  // A starting instance is never retired while a failed one is kept, even on an open host.
  if @count_to_move(:starting_new) > 0 and @count(:failed_new) == 0 {
    return to_move(:starting_new)
  }

  if can_spare_ready and @count_to_move(:ready_new) > 0 { return to_move(:ready_new) }
  none
}

// Unready old instances go first, then those on closed hosts, then healthy old ones, and then any
// surplus of the wanted version.
fn Controller.next_retirement(self) -> Retirement? {
  claim result?.group != :unknown
  claim if result is none { creations_fit(@ledgers, @limits) }
  claim if result is none { @has_moved_all() }
  claim result?.group == :unready_old or has_no_unready_old(@ledgers, @version)
  claim if result?.group is some(:starting_new | :stranded_new) { keep_no_failed(@ledgers) }
  claim if result?.group is some(:ready_old | :ready_new) {
    known_ready_in(@ledgers) > @limits.desired - @limits.unavailable
  }

  if @count(:unready_old) > 0 { return anywhere(:unready_old) }

  can_spare_ready = @known_ready() > @limits.floor()
  if @next_move(can_spare_ready) is some(move) { return move }
  if can_spare_ready and @count_displaced() > 0 { return anywhere(:ready_old) }

  // There's a surplus when the limits were lowered, or a silent host has come back.
  has_too_many_new = @count_new() > @limits.desired
  stays_over_ceiling = @counted() - @count(:retiring) > @limits.ceiling()
  if has_too_many_new or stays_over_ceiling {
    if @count(:failed_new) > 0 { return anywhere(:failed_new) }
    if @count(:starting_new) > 0 { return anywhere(:starting_new) }
  }

  if stays_over_ceiling and @count(:stranded_new) > 0 { return anywhere(:stranded_new) }
  if has_too_many_new and can_spare_ready { return anywhere(:ready_new) }
  none
}

fn Controller.count_choices_on(self, ledger: Ledger, retirement: Retirement) -> Int {
  if retirement.is_move and not @is_moving_off(ledger) { return 0 }
  @count_on(ledger, retirement.group)
}

// Of the instances to choose among, takes the newest on the host that has the most.
fn Controller.retire_one(edit self, retirement: Retirement) -> Version {
  spec group = retirement.group
  claim keep_all_of(@ledgers, old @ledgers)
  claim @limits == old @limits and @version == old @version
  claim counted_in(@ledgers) == counted_in(old @ledgers)
  claim known_ready_in(@ledgers)
    == known_ready_in(old @ledgers) - Int(group is :ready_old | :ready_new)
  claim have_no_news(@ledgers, old @ledgers) and create_none(@ledgers, old @ledgers)
  claim version_counted_in(@ledgers, @version) == version_counted_in(old @ledgers, @version)
  claim group == :unknown or every host, ledger in @ledgers {
    ledger.spares_ready_since((old @ledgers)[host])
      or (not ledger.is_silent and group is :ready_old | :ready_new)
  }

  claim group is :starting_new | :stranded_new | :unknown or every host, ledger in @ledgers {
    ledger.spares_starting_since((old @ledgers)[host], @version)
  }

  host = @ledgers.find_max_by(ledger => @count_choices_on(ledger, retirement))
    else panic("there are no hosts")

  ledger = @ledgers[host]
  id = ledger.entries.keys().last_where(id => @is_in(retirement.group, ledger, ledger.entries[id]))
    else panic("the group is empty")
  @ledgers[host].retire(id)
  @ledgers[host].entries[id].version
}

// Orders one creation or retirement, or returns none if it has to wait.
pub fn Controller.step(edit self) -> Action? {
  claim keep_all_of(@ledgers, old @ledgers) and have_no_news(@ledgers, old @ledgers)
  claim if result is none { identical(@ledgers, old @ledgers) and @has_ordered_all() }
  claim @limits == old @limits and @version == old @version

  // Nothing is created above the ceiling.
  claim counted_in(@ledgers) <= max(counted_in(old @ledgers), @limits.desired + @limits.surge)
  claim if result is none { creations_fit(@ledgers, @limits) }

  // No retirement takes the known ready count below the floor, or takes a silent host's instance
  // that was reported ready.
  claim keep_floor(@ledgers, old @ledgers, @limits)

  // This spells out that the other orders don't lower the count, which `reconcile` needs to carry
  // `keep_floor` from one order to the end of a wave.
  claim known_ready_in(@ledgers)
    >= min(known_ready_in(old @ledgers), @limits.desired - @limits.unavailable)

  // Until every unready old instance is retired, no healthy one is, and the controller doesn't
  // wait.
  claim if known_ready_in(@ledgers) < known_ready_in(old @ledgers) or result is none {
    has_no_unready_old(old @ledgers, @version)
  }

  // Failed instances go before starting ones.
  claim retire_failed_first(@ledgers, old @ledgers, @version)

  // Nothing is created above a trial's canary count.
  claim @keeps_to_canaries(old @ledgers)
  claim if create_none(@ledgers, old @ledgers) {
    version_counted_in(@ledgers, @version) == version_counted_in(old @ledgers, @version)
  }

  if @next_retirement() is some(retirement) { return :retire(@retire_one(retirement)) }
  if @count_missing() <= 0 or @counted() >= @limits.ceiling() { return none }

  host = try @host_with_room()
  @ledgers[host].create(@version)
  :create(@version)
}

// Orders all that the limits allow for now. That's one wave.
pub fn Controller.reconcile(edit self) -> List<Action> {
  claim keep_all_of(@ledgers, old @ledgers) and have_no_news(@ledgers, old @ledgers)
  claim @limits == old @limits and @version == old @version
  claim counted_in(@ledgers) <= max(counted_in(old @ledgers), @limits.desired + @limits.surge)
  claim creations_fit(@ledgers, @limits)
  claim keep_floor(@ledgers, old @ledgers, @limits)
  claim has_no_unready_old(@ledgers, @version)
  claim retire_failed_first(@ledgers, old @ledgers, @version)
  claim @has_ordered_all()
  claim @keeps_to_canaries(old @ledgers)
  claim @wants_same_as(old self) and identical(@rollout, old @rollout)
  claim know_of_failure(old @ledgers, @version) or not know_of_failure(@ledgers, @version)

  var actions = List<Action>()
  while @step() is some(action) {
    invariant @version == old @version
    invariant keep_all_of(@ledgers, old @ledgers) and have_no_news(@ledgers, old @ledgers)
    invariant retire_failed_first(@ledgers, old @ledgers, @version)
    invariant @keeps_to_canaries(old @ledgers)

    actions.push(action)
  }

  actions
}
