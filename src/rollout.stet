// How far one release has come, from its trial to its finish.
import ./limits { Count }

// What a guarded release asks for.
pub data Guard {
  canary: Count? = none,    // how many instances to try it on, if not all
  soak: Count = 0,          // ticks that they have to stay ready for
  deadline: Count? = none,  // ticks that the whole release has to finish in
}

pub type Stage =
  | gathering     // on trial, with too few instances known to be ready
  | soaking(Int)  // on trial, with enough, and this many ticks of its soak done
  | paused(Int)   // the same, but there are only enough with those on silent hosts
  | replacing     // past its trial, or it never had one
  | finished

pub type Rollout {
  pub readonly guard: Guard?,  // This is dropped once the release has finished.
  pub readonly stage: Stage,
  pub readonly age: Int = 0,  // ticks judged so far, including the one in which it began
}
  claim if @is_on_trial() { @guard is not none }
  claim if @stage == :finished { @guard is none }

pub spec fn Rollout.is_on_trial(self) -> Bool { @stage is :gathering | :soaking(_) | :paused(_) }

// The ticks that have counted toward the soak, or none if it hasn't begun or is over.
pub spec fn Rollout.soaked(self) -> Int? {
  if @stage is :soaking(ticks) | :paused(ticks) { ticks } else { none }
}

// The lesser of `canary` and `replicas`.
pub spec fn Rollout.canaries(self, desired: Int) -> Int {
  if @guard?.canary is some(canary) and canary < desired { canary } else { desired }
}

// Until it finishes, a release keeps its guard, and each tick brings its deadline nearer.
pub spec fn Rollout.is_a_tick_after(self, earlier: Rollout) -> Bool {
  @stage == :finished or (@guard == earlier.guard and @age == earlier.age + 1)
}

// A release that began in tick t has an age of 1 when that tick ends, so its age would first be
// above a deadline of d at the end of tick t + d.
pub spec fn Rollout.is_in_time(self) -> Bool {
  if @guard?.deadline is some(ticks) { @age <= ticks } else { true }
}

pub fn Rollout.new(guard: Guard?) -> Rollout {
  Rollout { guard, stage: if guard is none { :replacing } else { :gathering } }
}

// The version that's running at the start has nothing to prove.
pub fn Rollout.of_first_version() -> Rollout { Rollout { guard: none, stage: :finished } }

// How a release goes on when it's wanted again.
pub fn Rollout.resumed(self) -> Rollout {
  if @stage == :finished { self } else { Rollout(@guard) }
}

// How many instances the release is being tried on, or none if it isn't on trial.
pub fn Rollout.trial_size(self, desired: Count) -> Count? {
  claim if result is some(size) {
    @is_on_trial() and size == @canaries(desired)
  } else {
    not @is_on_trial()
  }

  if @stage is :replacing | :finished { return none }
  min(@guard?.canary else desired, desired)
}

pub fn Rollout.has_deadline(self) -> Bool { @guard?.deadline is not none }

pub fn Rollout.is_overdue(self) -> Bool { @guard?.deadline is some(ticks) and @age > ticks }

// Lets one tick pass. `silent_ready` counts its instances that were last reported ready, but by
// hosts that are now silent. Returns true if the tick passes its trial.
pub fn Rollout.tick(edit self, known_ready: Int, silent_ready: Int, desired: Count) -> Bool {
  claim @is_a_tick_after(old self)
  claim result == ((old self).is_on_trial() and not @is_on_trial())
  claim if result { desired > 0 and known_ready >= (old self).canaries(desired) }
  claim (@stage == :finished)
    == (old @stage == :finished or (not @is_on_trial() and desired > 0 and known_ready >= desired))

  @age += 1
  has_passed = @soak(known_ready, silent_ready, desired)
  if @stage == :replacing and 0 < desired <= known_ready {
    @stage = :finished
    @guard = none
  }

  has_passed
}

fn Rollout.soak(edit self, known_ready: Int, silent_ready: Int, desired: Count) -> Bool {
  guard = @guard else return false
  size = @trial_size(desired) else return false
  so_far: Int? = if @stage is :soaking(ticks) | :paused(ticks) { ticks } else { none }
  soaked = if so_far is some(ticks) { ticks + 1 } else { 0 }
  @stage = if so_far is some(ticks) and known_ready < size <= known_ready + silent_ready {
    :paused(ticks)
  } else if desired == 0 or known_ready < size {
    :gathering
  } else if soaked < guard.soak {
    :soaking(soaked)
  } else {
    :replacing
  }

  @stage == :replacing
}
