// A plain model of one wave's orders. It sorts a flat list of instances for each order, and calls
// none of the controller's functions.
import ../controller { Action, Controller }
import ../ledger { State }

pub data Placed { host: Size, id: Int, version: Text, state: State }

// Every instance that's counted, by host and then oldest first.
pub fn placed_by(controller: Controller) -> List<Placed> {
  var all = List<Placed>()
  for host, ledger in controller.ledgers {
    for id, entry in ledger.entries {
      all.push(Placed { host, id, version: entry.version, state: entry.state })
    }
  }

  all
}

pub data Wave {
  before: Controller,  // after the tick's reports and decisions
  closed: Set<Int>,
  canaries: Int?,
  placed: List<Placed>,
}

fn Wave.is_heard(self, host: Size) -> Bool { not @before.ledgers[host].is_silent }

fn Wave.is_to_move(self, placed: Placed) -> Bool {
  @closed.has(placed.host) and @is_heard(placed.host) and @canaries is none
}

fn Wave.heard(self, is_new: Bool, states: [State]) -> List<Placed> {
  @placed.filter(placed => {
    @is_heard(placed.host)
      and (placed.version == @before.version) == is_new
      and states.has(placed.state)
  })
}

fn Wave.count_staying(self) -> Int {
  @heard(true, [:unconfirmed, :starting, :failed, :ready]).count(placed => not @is_to_move(placed))
}

fn Wave.next_retirement(self) -> Placed? {
  limits = @before.limits
  new = @placed.filter(placed => placed.version == @before.version)
  unready_old = @placed.filter(placed => {
    placed.version != @before.version and placed.state is :unconfirmed | :starting | :failed
  })

  stranded = new.filter(placed => placed.state == :unconfirmed and not @is_heard(placed.host))
  ready_old = @heard(false, [:ready])
  failed = @heard(true, [:failed])
  starting = @heard(true, [:unconfirmed, :starting])
  ready = @heard(true, [:ready])

  can_spare = ready_old.size + ready.size > max(limits.desired - limits.unavailable, 0)
  is_displaced = ready_old.size > limits.desired - (@canaries else limits.desired)
  has_surplus = @count_staying() > limits.desired
  is_over = @placed.count(placed => placed.state != :retiring) > limits.desired + limits.surge
  for (is_allowed, kind) in [
    (true, unready_old),
    (can_spare, ready_old.filter(placed => @is_to_move(placed))),
    (true, failed.filter(placed => @is_to_move(placed))),
    (failed.is_empty(), starting.filter(placed => @is_to_move(placed))),
    (can_spare, ready.filter(placed => @is_to_move(placed))),
    (can_spare and is_displaced, ready_old),
    (has_surplus or is_over, failed),
    (has_surplus or is_over, starting),
    (is_over, stranded),
    (has_surplus and can_spare, ready),
  ] {
    if not is_allowed or kind.is_empty() { continue }
    return kind.sorted_by(placed => {
      (-kind.count(other => other.host == placed.host), placed.host, -placed.id)
    })[0]
  }

  none
}

fn Wave.next_creation(self) -> Placed? {
  limits = @before.limits
  is_short = if @canaries is some(canaries) {
    @placed.count(placed => placed.version == @before.version) < canaries
  } else {
    @count_staying() < limits.desired
  }

  if not is_short or @placed.size >= limits.desired + limits.surge { return none }
  var choices = List<(Int, Size)>()
  for host in 0..@before.ledgers.size {
    held = @placed.count(placed => placed.host == host)
    has_room = held < (@before.capacity else Int.max_value())
    if has_room and @is_heard(host) and not @closed.has(host) { choices.push((held, host)) }
  }

  (_, host) = try choices.min()
  first_id = @before.ledgers[host].next_id
  id = first_id + @placed.count(placed => placed.host == host and placed.id >= first_id)
  Placed { host, id, version: @before.version, state: :unconfirmed }
}

// Gives every order that's allowed, and leaves `placed` as the ledgers should be.
pub fn Wave.order_all(edit self) -> List<Action> {
  var actions = List<Action>()
  loop {
    if @next_retirement() is some(chosen) {
      for edit placed in @placed {
        if placed == chosen { placed.state = :retiring }
      }

      actions.push(:retire(chosen.version))
    } else if @next_creation() is some(created) {
      actions.push(:create(created.version))
      @placed.push(created)
    } else {
      @placed.sort_by(placed => (placed.host, placed.id))
      return actions
    }
  }
}
