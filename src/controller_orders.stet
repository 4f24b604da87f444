// Which instance to create or retire next.
part of controller

// Returns the emptiest host that's open, is answering and has room.
pub fn Controller.host_with_room(self) -> Size? {
  host =
    try @ledgers.find_min_by(ledger => (ledger.is_closed or ledger.is_silent, ledger.entries.size))
  ledger = @ledgers[host]
  is_full = @capacity is some(most) and ledger.entries.size >= most
  if ledger.is_closed or ledger.is_silent or is_full { none } else { host }
}

// The next group to retire from closed hosts, in the usual order.
fn Controller.group_to_move(self, can_spare_ready: Bool) -> Group? {
  claim result is none | some(:ready_old | :failed_new | :starting_new | :ready_new)
  claim if result is some(:ready_old | :ready_new) { can_spare_ready }
  claim if result == :starting_new { @count(:failed_new) == 0 }
  claim if result is none {
    @count_to_move(:failed_new) == 0
      and (@count_to_move(:starting_new) == 0 or @count(:failed_new) > 0)
      and (not can_spare_ready or @count_to_move(:ready_old) == @count_to_move(:ready_new) == 0)
  }

  if not @ledgers.any(ledger => @is_moving_off(ledger)) { return none }
  if can_spare_ready and @count_to_move(:ready_old) > 0 { return :ready_old }
  if @count_to_move(:failed_new) > 0 { return :failed_new }

  // A starting instance is never retired while a failed one is kept, even on an open host.
  if @count_to_move(:starting_new) > 0 and @count(:failed_new) == 0 { return :starting_new }
  if can_spare_ready and @count_to_move(:ready_new) > 0 { return :ready_new }
  none
}

fn Controller.group_to_shrink(self) -> Group? {
  claim result != :unknown
  claim if result is none { creations_fit(@ledgers, @limits) }
  claim if result is none { @has_moved_all() }
  claim result == :unready_old or has_no_unready_old(@ledgers, @version)
  claim if result is some(:starting_new | :stranded_new) { keep_no_failed(@ledgers) }
  claim if result is some(:ready_old | :ready_new) {
    known_ready_in(@ledgers) > @limits.desired - @limits.unavailable
  }

  if @count(:unready_old) > 0 { return :unready_old }

  can_spare_ready = @known_ready() > @limits.floor()
  if @group_to_move(can_spare_ready) is some(group) { return group }
  if can_spare_ready and @count_displaced() > 0 { return :ready_old }

  // The rest is for when the limits were lowered, or a silent host has come back.
  has_too_many_new = @count_new() > @limits.desired
  stays_over_ceiling = @counted() - @count(:retiring) > @limits.ceiling()
  if has_too_many_new or stays_over_ceiling {
    if @count(:failed_new) > 0 { return :failed_new }
    if @count(:starting_new) > 0 { return :starting_new }
  }

  if stays_over_ceiling and @count(:stranded_new) > 0 { return :stranded_new }
  if has_too_many_new and can_spare_ready { return :ready_new }
  none
}

// Takes the newest member of the group from the host that has the most of them. Those that are
// leaving go first, except that all unready old instances rank alike.
fn Controller.retire_one(edit self, group: Group) -> Version {
  claim keep_all_of(@ledgers, old @ledgers)
  claim @limits == old @limits and @version == old @version
  claim counted_in(@ledgers) == counted_in(old @ledgers)
  claim known_ready_in(@ledgers)
    == known_ready_in(old @ledgers) - Int(group is :ready_old | :ready_new)
  claim have_no_news(@ledgers, old @ledgers) and create_none(@ledgers, old @ledgers)
  claim version_counted_in(@ledgers, @version) == version_counted_in(old @ledgers, @version)
  claim group == :unknown or every host, ledger in @ledgers {
    ledger.spares_ready_since((old @ledgers)[host])
      or (not ledger.is_silent and group is :ready_old | :ready_new)
  }

  claim group is :starting_new | :stranded_new | :unknown or every host, ledger in @ledgers {
    ledger.spares_starting_since((old @ledgers)[host], @version)
  }

  host = @ledgers.find_max_by(ledger => {
    count = @count_on(ledger, group)
    (count > 0 and group != :unready_old and @is_moving_off(ledger), count)
  }) else panic("there are no hosts")

  ledger = @ledgers[host]
  id = ledger.entries.keys().last_where(id => @is_in(group, ledger, ledger.entries[id]))
    else panic("the group is empty")
  @ledgers[host].retire(id)
  @ledgers[host].entries[id].version
}

// Orders one creation or retirement, or returns none if it has to wait.
pub fn Controller.step(edit self) -> Action? {
  claim keep_all_of(@ledgers, old @ledgers) and have_no_news(@ledgers, old @ledgers)
  claim if result is none { identical(@ledgers, old @ledgers) and @has_ordered_all() }
  claim @limits == old @limits and @version == old @version

  // Nothing is created above the ceiling.
  claim counted_in(@ledgers) <= max(counted_in(old @ledgers), @limits.desired + @limits.surge)
  claim if result is none { creations_fit(@ledgers, @limits) }

  // No retirement takes the known ready count below the floor.
  claim known_ready_in(@ledgers)
    >= min(known_ready_in(old @ledgers), @limits.desired - @limits.unavailable)
  claim keep_floor(@ledgers, old @ledgers, @limits)

  // Until every unready old instance is retired, no healthy one is, and the controller doesn't
  // wait.
  claim if known_ready_in(@ledgers) < known_ready_in(old @ledgers) or result is none {
    has_no_unready_old(old @ledgers, @version)
  }

  // Failed instances go before starting ones.
  claim retire_failed_first(@ledgers, old @ledgers, @version)

  // Nothing is created above a trial's canary count.
  claim @keeps_to_canaries(old @ledgers)
  claim if create_none(@ledgers, old @ledgers) {
    version_counted_in(@ledgers, @version) == version_counted_in(old @ledgers, @version)
  }

  if @group_to_shrink() is some(group) { return :retire(@retire_one(group)) }
  if @count_missing() <= 0 or @counted() >= @limits.ceiling() { return none }

  host = try @host_with_room()
  @ledgers[host].create(@version)
  :create(@version)
}

// Orders all that the limits allow for now. That's one wave.
pub fn Controller.reconcile(edit self) -> List<Action> {
  claim keep_all_of(@ledgers, old @ledgers) and have_no_news(@ledgers, old @ledgers)
  claim @limits == old @limits and @version == old @version
  claim counted_in(@ledgers) <= max(counted_in(old @ledgers), @limits.desired + @limits.surge)
  claim creations_fit(@ledgers, @limits)
  claim known_ready_in(@ledgers)
    >= min(known_ready_in(old @ledgers), @limits.desired - @limits.unavailable)
  claim keep_floor(@ledgers, old @ledgers, @limits)
  claim has_no_unready_old(@ledgers, @version)
  claim retire_failed_first(@ledgers, old @ledgers, @version)
  claim @has_ordered_all()
  claim @keeps_to_canaries(old @ledgers)
  claim @wants_same_as(old self) and identical(@rollout, old @rollout)
  claim know_of_failure(old @ledgers, @version) or not know_of_failure(@ledgers, @version)

  var actions = List<Action>()
  while @step() is some(action) {
    invariant @version == old @version
    invariant keep_all_of(@ledgers, old @ledgers) and have_no_news(@ledgers, old @ledgers)
    invariant retire_failed_first(@ledgers, old @ledgers, @version)
    invariant @keeps_to_canaries(old @ledgers)

    actions.push(action)
  }

  actions
}
