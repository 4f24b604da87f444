// A plain model of trials, finishing and aborts. It goes by the ticks at which things happened, and
// calls none of the controller's functions.
import random
import ../cluster { Event }
import ../controller { Action, Cause }
import ../ledger { Ledger, State }
import ../rollout { Guard }

// The numbers are small enough that soaks, deadlines and events often fall in the same tick.
pub fn random_guard(edit rng: random.Rng) -> Guard {
  Guard {
    canary: if rng.chance(0.7) { rng.between(1, 4) } else { none },
    soak: [0, 1, 4, 15][rng.below(4)],
    deadline: if rng.chance(0.5) { rng.between(1, 40) } else { none },
  }
}

// The version's instances in this state, on hosts that are answering.
pub fn count_known(ledgers: [Ledger], version: Str, state: State) -> Int {
  heard = ledgers.filter(ledger => not ledger.is_silent).flat_map(ledger => ledger.entries.values())
  heard.count(entry => entry.version == version and entry.state == state)
}

data Standing { version: Text, guard: Guard?, has_finished: Bool = false }

pub type Model {
  standing: List<Standing>,
  now: Int = 0,
  began: Int = 0,
  pass_due: Int? = none,  // the tick in which the trial will pass, once its soak has begun
  is_paused: Bool = false,
  has_passed: Bool = false,
  pub readonly has_aborted: Bool = false,
  pub readonly was_set_by_abort: Bool = false,
}

pub fn Model.new(running: Str) -> Model {
  Model { standing: [Standing { version: running, guard: none }] }
}

pub fn Model.version(self) -> Text { @standing[@standing.size - 1].version }

fn Model.guard(self) -> Guard? {
  wanted = @standing[@standing.size - 1]
  if wanted.has_finished { none } else { wanted.guard }
}

pub fn Model.canaries(self, replicas: Int) -> Int? {
  guard = try @guard()
  if @has_passed { return none }
  if guard.canary is some(canary) and canary < replicas { canary } else { replicas }
}

pub fn Model.is_soaking(self) -> Bool { @pass_due is not none and not (@is_paused or @has_passed) }
pub fn Model.awaits_deadline(self) -> Bool { @guard()?.deadline is not none }

fn Model.begin(edit self, is_abort: Bool) {
  @began = @now
  @pass_due = none
  @has_passed = false
  @was_set_by_abort = is_abort
}

pub fn Model.apply(edit self, event: Event) {
  if event is :release(version, guard) and version != @version() {
    @standing.push(Standing { version, guard })
    @begin(is_abort: false)
  } else if event == :rollback and @standing.size > 1 {
    _ = @standing.pop()
    @begin(is_abort: false)
  }
}

fn Model.abort(edit self, cause: Cause) -> List<Action> {
  aborted = @version()
  @standing.truncate((@standing.find_last_where(release => release.has_finished) else 0) + 1)
  @begin(is_abort: true)
  @has_aborted = true
  [:abort(aborted, cause), :roll_back_to(@version())]
}

// Takes the ledgers as they are after a tick's reports and before its orders.
pub fn Model.tick(edit self, ledgers: [Ledger], replicas: Int) -> List<Action> {
  var decisions = List<Action>()
  if @guard() is not none and count_known(ledgers, @version(), :failed) > 0 {
    decisions.append(@abort(:failed))
  }

  ready = count_known(ledgers, @version(), :ready)
  if @canaries(replicas) is some(canaries) {
    entries = ledgers.flat_map(ledger => ledger.entries.values())
    last_ready = entries.count(entry => entry.version == @version() and entry.state == :ready)
    @is_paused = @pass_due is not none and ready < canaries <= last_ready
    if @is_paused {
      @pass_due = @pass_due.map(tick => tick + 1)
    } else if replicas == 0 or ready < canaries {
      @pass_due = none
    } else if @pass_due is none {
      @pass_due = @guard().map(guard => @now + guard.soak)
    }

    if @pass_due == @now {
      @has_passed = true
      decisions.push(:pass(@version()))
    }
  }

  if @canaries(replicas) is none and replicas > 0 and ready >= replicas {
    @standing[@standing.size - 1].has_finished = true
  }

  if @guard()?.deadline == @now - @began { decisions.append(@abort(:deadline)) }
  @now += 1
  decisions
}
