// The rules that the controller follows. It goes only by its ledgers, and never sees the hosts
// themselves. In each tick, it takes in reports, judges the wanted release, and then gives orders.
part controller_releases, controller_counts, controller_orders, controller_terms

import ./ledger { Entry, Ledger, known_ready_on, reported_ready_on, version_counted_on }
import ./limits { Count, Limits }
import ./protocol { Report, Version }
import ./rollout { Guard, Rollout }

pub type Cause = failed | deadline

pub type Action =
  | create(Version)
  | retire(Version)
  | pass(Version)
  | abort(Version, Cause)
  | roll_back_to(Version)

pub type Controller {
  pub limits: Limits,
  pub readonly version: Version,
  pub readonly rollout: Rollout,       // of that version
  pub readonly capacity: Int?,         // the most instances that fit on one host
  pub readonly ledgers: List<Ledger>,  // one for each host
  pub readonly has_ever_aborted: Bool = false,
  pub readonly is_backed_out: Bool = false,  // An abort was the last thing to set the version.
  earlier_releases: List<Release> = [],
}
  claim every ledger in @ledgers { fits(ledger.entries.size, @capacity) }

pub fn Controller.new(version: Str, limits: Limits, hosts: Size, capacity: Int?) -> Controller {
  rollout = Rollout.of_first_version()
  Controller { limits, version, rollout, capacity, ledgers: List.filled(hosts, Ledger()) }
}

pub fn Controller.close(edit self, host: Size) { @ledgers[host].close() }
pub fn Controller.open(edit self, host: Size) { @ledgers[host].open() }

pub fn Controller.receive(edit self, host: Size, report: Report) {
  proved require host < @ledgers.size and report.lists_only_below(@ledgers[host].next_id)

  @ledgers[host].receive(report)
}

pub fn Controller.tick(edit self, timeout: Int) {
  claim keep_all_of(@ledgers, old @ledgers)
  claim retire_none(@ledgers, old @ledgers) and create_none(@ledgers, old @ledgers)
  claim keep_closed(@ledgers, old @ledgers)
  claim @limits == old @limits and counted_in(@ledgers) == counted_in(old @ledgers)

  for edit ledger in @ledgers { ledger.tick(timeout) }
}

pub fn Controller.is_done(self) -> Bool {
  claim result
    == (@has_only_ready_new()
      and counted_in(@ledgers) == @limits.desired
      and @counts_none_on_closed())

  @counted() == @count(:ready_new) == @limits.desired
    and @ledgers.all(ledger => not ledger.is_closed or ledger.entries.is_empty())
}
