// The two messages that pass between the controller and a host.
//
// Each carries a whole state and not a change, so any later one makes up for a lost one. A host's
// instances are numbered from 0, and no number is used twice. So an id that's below a message's
// `next_id` and isn't listed in it is finished for good, and that stays true however late the
// message arrives.

pub type Version = Text
pub type Status = starting | ready | failed | stopping

// From the controller: the instances that the host should run.
pub data Orders {
  next_id: Int,  // The controller had given out every id below this.
  wanted: Map<Int, Version>,
}

pub spec fn Orders.stops(self, id: Int) -> Bool { id < @next_id and not @wanted.has(id) }

// From a host: the instances that it has.
pub data Report {
  revision: Int,  // This goes up with each change on the host, which puts its reports in order.
  next_id: Int,   // The host will never again start an id below this.
  statuses: Map<Int, Status>,
}

pub spec fn Report.shows_ready(self, id: Int) -> Bool { @statuses.get(id) == :ready }
pub spec fn Report.shows_failed(self, id: Int) -> Bool { @statuses.get(id) == :failed }

pub spec fn Report.lists_only_below(self, limit: Int) -> Bool {
  every id, _ in @statuses { id < limit }
}

pub fn Report.shows_gone(self, id: Int) -> Bool { id < @next_id and not @statuses.has(id) }
