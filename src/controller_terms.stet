// The terms that the controller's claims are written in. None of this runs.
// They're written from the spec, apart from the code that they check.
//
// A count that ends in `_on` is of one host, and one that ends in `_in` is of them all. One that
// begins with `version_` is of a single version.
part of controller

pub spec fn fits(count: Int, capacity: Int?) -> Bool {
  if capacity is some(most) { count <= max(most, 0) } else { true }
}

pub spec fn counted_in(ledgers: [Ledger]) -> Int { ledgers.sum(ledger => ledger.entries.size) }

pub spec fn reported_ready_in(ledgers: [Ledger]) -> Int {
  ledgers.sum(ledger => reported_ready_on(ledger))
}

pub spec fn known_ready_in(ledgers: [Ledger]) -> Int {
  ledgers.sum(ledger => known_ready_on(ledger))
}

spec fn version_counted_in(ledgers: [Ledger], version: Str) -> Int {
  ledgers.sum(ledger => version_counted_on(ledger, version))
}

// The unretired instances of this version that were last reported ready.
spec fn version_reported_ready_on(ledger: Ledger, version: Str) -> Int {
  ledger.entries.values().count(entry => entry.state == :ready and entry.version == version)
}

spec fn version_reported_ready_in(ledgers: [Ledger], version: Str) -> Int {
  ledgers.sum(ledger => version_reported_ready_on(ledger, version))
}

spec fn version_known_ready_in(ledgers: [Ledger], version: Str) -> Int {
  ledgers.sum(ledger => if ledger.is_silent {
    0
  } else {
    version_reported_ready_on(ledger, version)
  })
}

spec fn unretired_on(ledger: Ledger) -> Int {
  ledger.entries.values().count(entry => entry.state != :retiring)
}

spec fn unretired_in(ledgers: [Ledger]) -> Int { ledgers.sum(ledger => unretired_on(ledger)) }

// An unconfirmed creation is ordered again every tick, so it has to fit under today's ceiling,
// along with all else that hasn't been retired.
pub spec fn creations_fit(ledgers: [Ledger], limits: Limits) -> Bool {
  unretired_in(ledgers) <= limits.desired + limits.surge or every ledger in ledgers {
    every _, entry in ledger.entries { entry.state != :unconfirmed }
  }
}

pub spec fn has_no_unready_old(ledgers: [Ledger], version: Str) -> Bool {
  every ledger in ledgers {
    every _, entry in ledger.entries {
      entry.version == version or entry.state is :ready | :retiring
    }
  }
}

pub spec fn keep_all_of(ledgers: [Ledger], earlier: [Ledger]) -> Bool {
  ledgers.size == earlier.size and every host, ledger in ledgers {
    ledger.keeps_all_of(earlier[host]) and ledger.follows(earlier[host])
  }
}

pub spec fn have_no_news(ledgers: [Ledger], earlier: [Ledger]) -> Bool {
  ledgers.size == earlier.size
    and every host, ledger in ledgers { ledger.has_no_news_since(earlier[host]) }
}

pub spec fn retire_none(ledgers: [Ledger], earlier: [Ledger]) -> Bool {
  ledgers.size == earlier.size
    and every host, ledger in ledgers { ledger.retires_none_since(earlier[host]) }
}

pub spec fn create_none(ledgers: [Ledger], earlier: [Ledger]) -> Bool {
  ledgers.size == earlier.size
    and every host, ledger in ledgers { ledger.next_id == earlier[host].next_id }
}

// Nothing has been placed on a closed host since then, and those that are empty have been noted.
pub spec fn keep_closed(ledgers: [Ledger], earlier: [Ledger]) -> Bool {
  ledgers.size == earlier.size and every host, ledger in ledgers {
    ledger.keeps_closed_since(earlier[host]) and ledger.has_noted_if_empty()
  }
}

// If anything has been created on trial since then, its version is still within the canary count.
pub spec fn Controller.keeps_to_canaries(self, earlier: [Ledger]) -> Bool {
  not @rollout.is_on_trial()
    or create_none(@ledgers, earlier)
    or version_counted_in(@ledgers, @version) <= @rollout.canaries(@limits.desired)
}

// If an instance that's reported ready has been retired since then, its host is answering, and the
// known ready count is still at the floor or above it.
pub spec fn keep_floor(ledgers: [Ledger], earlier: [Ledger], limits: Limits) -> Bool {
  ledgers.size == earlier.size and every host, ledger in ledgers {
    ledger.spares_ready_since(earlier[host])
      or (not ledger.is_silent and known_ready_in(ledgers) >= limits.desired - limits.unavailable)
  }
}

// If a starting or unconfirmed instance of this version has been retired since then, so has every
// instance that an answering host last reported as failed.
pub spec fn retire_failed_first(ledgers: [Ledger], earlier: [Ledger], version: Str) -> Bool {
  ledgers.size == earlier.size and every host, ledger in ledgers {
    ledger.spares_starting_since(earlier[host], version) or keep_no_failed(ledgers)
  }
}

spec fn keep_no_failed(ledgers: [Ledger]) -> Bool {
  every ledger in ledgers { ledger.is_silent or ledger.keeps_no_failed() }
}

// An unretired instance of this version was last reported as failed, by a host that's answering.
pub spec fn know_of_failure(ledgers: [Ledger], version: Str) -> Bool {
  not every ledger in ledgers {
    ledger.is_silent
      or every _, entry in ledger.entries { entry.version != version or entry.state != :failed }
  }
}

pub spec fn Controller.wants_same_as(self, earlier: Controller) -> Bool {
  @version == earlier.version and identical(@earlier_releases, earlier.earlier_releases)
}

// The same release is wanted, one tick later.
pub spec fn Controller.goes_on_from(self, earlier: Controller) -> Bool {
  @wants_same_as(earlier) and @rollout.is_a_tick_after(earlier.rollout)
}

// Releases have been undone since then, just as far as the latest one that had finished.
pub spec fn Controller.has_backed_out_of(self, earlier: Controller) -> Bool {
  standing = earlier.earlier_releases
  landing = @earlier_releases.size
  landing < standing.size
    and identical(@earlier_releases[..], standing[..landing])
    and @version == standing[landing].version
    and @rollout.stage == :finished
    and standing[landing].rollout.stage == :finished
    and every later in landing + 1..standing.size { standing[later].rollout.stage != :finished }
}

// Every instance that's counted is of the wanted version, and is known to be ready.
pub spec fn Controller.has_only_ready_new(self) -> Bool {
  every ledger in @ledgers {
    every _, entry in ledger.entries {
      entry.state == :ready and entry.version == @version and not ledger.is_silent
    }
  }
}

pub spec fn Controller.counts_none_on_closed(self) -> Bool {
  every ledger in @ledgers { not ledger.is_closed or ledger.entries.is_empty() }
}

// The unretired instances of the wanted version that can be relied on to stay where they are.
spec fn Controller.staying_on(self, ledger: Ledger) -> Int {
  if ledger.is_silent or (ledger.is_closed and not @rollout.is_on_trial()) { return 0 }
  ledger.entries.values().count(entry => entry.state != :retiring and entry.version == @version)
}

pub spec fn Controller.staying(self) -> Int { @ledgers.sum(ledger => @staying_on(ledger)) }

// Unless a trial holds them up, all of an answering, closed host's instances are retired, but for
// ready ones that the floor needs, and starting ones while a failed one is kept.
pub spec fn Controller.has_moved_all(self) -> Bool {
  @rollout.is_on_trial() or every ledger in @ledgers {
    not ledger.is_closed or ledger.is_silent or every _, entry in ledger.entries {
      match entry.state {
        :retiring => true
        :failed => false
        :ready => known_ready_in(@ledgers) <= max(@limits.desired - @limits.unavailable, 0)
        :starting | :unconfirmed => know_of_failure(@ledgers, @version)
      }
    }
  }
}

// This is how a wave leaves the controller. Unlike the other terms, it calls the code's own
// choices.
pub spec fn Controller.has_ordered_all(self) -> Bool {
  @next_retirement() is none
    and has_no_unready_old(@ledgers, @version)
    and @has_moved_all()
    and (@staying() <= @limits.desired or known_ready_in(@ledgers) <= @limits.desired)
    and (@count_missing() <= 0 or @counted() >= @limits.ceiling() or @host_with_room() is none)
}
