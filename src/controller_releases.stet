// Which release is wanted: the history that rollbacks go back through, and when a guard aborts one.
part of controller

pub data Release { version: Version, rollout: Rollout }

pub fn Controller.trial_size(self) -> Count? { @rollout.trial_size(@limits.desired) }

pub fn Controller.release(edit self, version: Str, guard: Guard? = none) {
  if version == @version { return }
  @earlier_releases.push(Release { version: @version, rollout: @rollout })
  @version = version
  @rollout = Rollout(guard)
  @is_backed_out = false
}

// Undoes the latest release that still stands. Returns false if there's none.
pub fn Controller.roll_back(edit self) -> Bool {
  earlier = @earlier_releases.pop() else return false
  @version = earlier.version
  @rollout = earlier.rollout.resumed()
  @is_backed_out = false
  true
}

// Undoes releases back to the latest one that finished.
fn Controller.abort(edit self, cause: Cause) -> List<Action> {
  proved require @rollout.stage != :finished
  claim @has_backed_out_of(old self) and @is_backed_out
  claim identical(@ledgers, old @ledgers) and @limits == old @limits

  aborted = @version
  spec standing = @earlier_releases
  while @rollout.stage != :finished {
    invariant identical(@earlier_releases[..], standing[..@earlier_releases.size])

    // The wanted release is the one that was last taken off the list, if any has been.
    invariant if standing.get(@earlier_releases.size) is some(release) {
      @version == release.version
        and (@rollout.stage == :finished) == (release.rollout.stage == :finished)
    } else {
      @rollout.stage != :finished
    }

    if not @roll_back() { panic("the first version counts as finished") }
  }

  @has_ever_aborted = true
  @is_backed_out = true
  [:abort(aborted, cause), :roll_back_to(@version)]
}

// Judges the wanted release by this tick's reports.
pub fn Controller.judge(edit self) -> List<Action> {
  spec was = old @rollout
  claim identical(@ledgers, old @ledgers) and @limits == old @limits
  claim @goes_on_from(old self)
    or (was.guard is not none and @has_backed_out_of(old self) and @is_backed_out)
  claim @rollout.is_in_time()

  // A failure always aborts a guarded release, and nothing else does before its deadline.
  claim if was.guard is some(guard) {
    if know_of_failure(@ledgers, old @version) {
      @has_backed_out_of(old self)
    } else {
      @goes_on_from(old self) or (guard.deadline is some(ticks) and was.age >= ticks)
    }
  }

  // A release only finishes with the desired count known to be ready.
  claim if @goes_on_from(old self) and was.stage != :finished and @rollout.stage == :finished {
    0 < @limits.desired <= @count(:ready_new)
  }

  claim if @goes_on_from(old self) and was.is_on_trial() {
    canaries = was.canaries(@limits.desired)
    if version_reported_ready_in(@ledgers, @version) < canaries or @limits.desired == 0 {
      // A soak starts over if too few would be ready even with the silent hosts' instances.
      @rollout.stage == :gathering
    } else if version_known_ready_in(@ledgers, @version) < canaries {
      // A silence alone never starts a soak over, and a paused tick never counts toward one.
      @rollout.is_on_trial() and @rollout.soaked() == was.soaked()
    } else {
      // Any other tick counts, and the trial passes as soon as enough have.
      soaked = if was.soaked() is some(ticks) { ticks + 1 } else { 0 }
      if was.guard is some(guard) and soaked < guard.soak {
        @rollout.soaked() == soaked
      } else {
        not @rollout.is_on_trial()
      }
    }
  }

  if @rollout.stage == :finished { return [] }
  if @rollout.guard is not none and @count(:failed_new) > 0 { return @abort(:failed) }

  var actions = List<Action>()
  has_passed = @rollout.tick(@count(:ready_new), @count_silent_ready_new(), @limits.desired)
  if has_passed { actions.push(:pass(@version)) }
  if @rollout.is_overdue() { actions.append(@abort(:deadline)) }
  actions
}
