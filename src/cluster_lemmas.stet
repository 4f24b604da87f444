// The steps from facts about single instances to the totals that Cluster.tick claims.
part of cluster

proof fn none_are_uncounted(sites: [Site], ledgers: [Ledger]) {
  require are_covered(sites, ledgers)
  claim real_total_in(sites) <= counted_in(ledgers)
  claim every host, site in sites { site.host.instances.size <= ledgers[host].entries.size }

  if sites.size > 0 {
    last = sites.size - 1
    none_are_uncounted(sites[..last], ledgers[..last])
    pigeonhole(sites[last].host.instances.keys(), id => id, ledgers[last].entries.keys())
  }
}

proof fn count_is_no_more<A: Copy + Owned, B: Copy + Owned>(
  a: Map<Int, A>,
  f: fn(A) -> Bool,
  b: Map<Int, B>,
  g: fn(B) -> Bool,
) {
  require every id, value in a { not f(value) or (b.get(id) is some(other) and g(other)) }
  claim a.values().count(f) <= b.values().count(g)

  pigeonhole(
    a.entry_list().filter(entry => f(entry.value)),
    entry => entry.key,
    b.entry_list().filter(entry => g(entry.value)).map(entry => entry.key),
  )
}

proof fn reported_ready_are_really_ready(sites: [Site], ledgers: [Ledger]) {
  require are_unharmed(sites, ledgers)
  claim reported_ready_in(ledgers) <= really_ready_in(sites)

  if sites.size > 0 {
    last = sites.size - 1
    reported_ready_are_really_ready(sites[..last], ledgers[..last])
    count_is_no_more(
      ledgers[last].entries,
      entry => entry.state == :ready,
      sites[last].host.instances,
      instance => instance.status == :ready,
    )
  }
}

spec fn stays_reported_ready(ledger: Ledger, earlier: Ledger) -> Bool {
  every id, entry in earlier.entries {
    entry.state != :ready or ledger.entries.get(id)?.state == :ready
  }
}

proof fn reported_ready_are_no_fewer(ledgers: [Ledger], earlier: [Ledger]) {
  require ledgers.size == earlier.size
  require every host, ledger in ledgers { stays_reported_ready(ledger, earlier[host]) }
  claim reported_ready_in(ledgers) >= reported_ready_in(earlier)

  if ledgers.size > 0 {
    last = ledgers.size - 1
    reported_ready_are_no_fewer(ledgers[..last], earlier[..last])
    count_is_no_more(
      earlier[last].entries,
      entry => entry.state == :ready,
      ledgers[last].entries,
      entry => entry.state == :ready,
    )
  }
}

spec fn has_only_heard(ledger: Ledger, earlier: Ledger) -> Bool {
  ledger.follows(earlier)
    and ledger.retires_none_since(earlier)
    and ledger.next_id == earlier.next_id
    and ledger.revision >= earlier.revision
    and ledger.keeps_closed_since(earlier)
    and (ledger.has_noted_if_empty() or not earlier.has_noted_if_empty())
}

// How one host's turn leaves its site and its ledger.
spec fn had_turn(site: Site, ledger: Ledger, earlier: Site, before: Ledger) -> Bool {
  site.host.follows(earlier.host)
    and site.stopped_only_retired(earlier, before)
    and ledger.retires_none_since(before)
    and ledger.next_id == before.next_id
    and ledger.keeps_closed_since(before)
    and (ledger.has_noted_if_empty() or not before.has_noted_if_empty())
    and (not earlier.is_unharmed(before)
      or (site.is_unharmed(ledger) and stays_reported_ready(ledger, before)))
}

spec fn have_had_turns(cluster: Cluster, earlier: Cluster, turns: Int) -> Bool {
  cluster.sites.size == earlier.sites.size and every host, site in cluster.sites {
    ledger = cluster.controller.ledgers[host]
    before = earlier.controller.ledgers[host]
    if host < turns {
      had_turn(site, ledger, earlier.sites[host], before)
    } else {
      identical(site, earlier.sites[host]) and identical(ledger, before)
    }
  }
}

proof fn reports_harm_none(site: Site, ledger: Ledger, earlier: Site, before: Ledger) {
  require site.is_covered_by(ledger), has_only_heard(ledger, before)
  require keeps_wanted_ready(site.host, earlier.host, before)
  claim if earlier.is_unharmed(before)
      and site.bears_out_reports(before)
      and bears_out(site.host, ledger.newest, before) {
    site.is_unharmed(ledger) and stays_reported_ready(ledger, before)
  }
}

proof fn wave_harms_none(cluster: Cluster, earlier: Cluster) {
  require have_no_news(cluster.controller.ledgers, earlier.controller.ledgers)
  require keep_all_of(cluster.controller.ledgers, earlier.controller.ledgers)
  require every host, site in cluster.sites {
    identical(site.host, earlier.sites[host].host)
      and identical(site.reports, earlier.sites[host].reports)
  }

  claim if earlier.is_unharmed() {
    cluster.is_unharmed()
      and really_ready_in(cluster.sites) >= reported_ready_in(cluster.controller.ledgers)
  }

  if earlier.is_unharmed() {
    reported_ready_are_really_ready(cluster.sites, cluster.controller.ledgers)
  }
}

proof fn wave_keeps_reported_ready(ledgers: [Ledger], earlier: [Ledger], limits: Limits) {
  require have_no_news(ledgers, earlier), keep_floor(ledgers, earlier, limits)
  claim reported_ready_in(ledgers)
    >= min(reported_ready_in(earlier), limits.desired - limits.unavailable)

  // At the floor, the known ready instances are enough. Below it, none that was reported ready
  // was retired.
  if known_ready_in(ledgers) < limits.desired - limits.unavailable {
    reported_ready_are_no_fewer(ledgers, earlier)
  }
}
