// The steps from facts about single instances to the totals that Cluster.tick claims.
part of cluster

proof fn none_are_uncounted(sites: [Site], ledgers: [Ledger]) {
  require are_covered(sites, ledgers)
  claim running_on(sites) <= total_in(ledgers)

  if sites.size > 0 {
    last = sites.size - 1
    none_are_uncounted(sites[..last], ledgers[..last])
    pigeonhole(sites[last].host.instances.keys(), id => id, ledgers[last].entries.keys())
  }
}

proof fn count_is_no_more<A: Copy + Owned, B: Copy + Owned>(
  a: Map<Int, A>,
  f: fn(A) -> Bool,
  b: Map<Int, B>,
  g: fn(B) -> Bool,
) {
  require every id, value in a { not f(value) or (b.get(id) is some(other) and g(other)) }
  claim a.values().count(f) <= b.values().count(g)

  pigeonhole(
    a.entry_list().filter(entry => f(entry.value)),
    entry => entry.key,
    b.entry_list().filter(entry => g(entry.value)).map(entry => entry.key),
  )
}

proof fn confirmed_are_serving(sites: [Site], ledgers: [Ledger]) {
  require are_unharmed(sites, ledgers)
  claim confirmed_in(ledgers) <= serving_on(sites)

  if sites.size > 0 {
    last = sites.size - 1
    confirmed_are_serving(sites[..last], ledgers[..last])
    count_is_no_more(
      ledgers[last].entries,
      entry => entry.state == :ready,
      sites[last].host.instances,
      instance => instance.status == :ready,
    )
  }
}

spec fn stay_confirmed(ledgers: [Ledger], earlier: [Ledger]) -> Bool {
  ledgers.size == earlier.size and every host, ledger in ledgers {
    every id, entry in earlier[host].entries {
      entry.state != :ready or ledger.entries.get(id)?.state == :ready
    }
  }
}

proof fn confirmed_are_no_fewer(ledgers: [Ledger], earlier: [Ledger]) {
  require stay_confirmed(ledgers, earlier)
  claim confirmed_in(ledgers) >= confirmed_in(earlier)

  if ledgers.size > 0 {
    last = ledgers.size - 1
    confirmed_are_no_fewer(ledgers[..last], earlier[..last])
    count_is_no_more(
      earlier[last].entries,
      entry => entry.state == :ready,
      ledgers[last].entries,
      entry => entry.state == :ready,
    )
  }
}

// What holds while the controller takes in a tick's reports, if no instance has been harmed.
spec fn are_being_heard(sites: [Site], ledgers: [Ledger], earlier: Cluster) -> Bool {
  sites.size == ledgers.size == earlier.sites.size and every host, site in sites {
    before = earlier.controller.ledgers[host]
    site.bears_out_reports(before)
      and bears_out(site.host, ledgers[host].newest, before)
      and keeps_wanted_ready(site.host, earlier.sites[host].host, before)
      and ledgers[host].revision >= before.revision
      and ledgers[host].follows(before)
  }
}

proof fn reports_harm_none(cluster: Cluster, earlier: Cluster) {
  require retire_none(cluster.controller.ledgers, earlier.controller.ledgers)
  require if earlier.is_unharmed() {
    are_being_heard(cluster.sites, cluster.controller.ledgers, earlier)
  }

  claim if earlier.is_unharmed() {
    cluster.is_unharmed()
      and confirmed_in(cluster.controller.ledgers) >= confirmed_in(earlier.controller.ledgers)
  }

  if earlier.is_unharmed() {
    confirmed_are_no_fewer(cluster.controller.ledgers, earlier.controller.ledgers)
  }
}

proof fn wave_harms_none(cluster: Cluster, earlier: Cluster) {
  require have_no_news(cluster.controller.ledgers, earlier.controller.ledgers)
  require keep_all_of(cluster.controller.ledgers, earlier.controller.ledgers)
  require every host, site in cluster.sites {
    identical(site.host, earlier.sites[host].host)
      and identical(site.reports, earlier.sites[host].reports)
  }

  claim if earlier.is_unharmed() {
    cluster.is_unharmed() and serving_on(cluster.sites) >= confirmed_in(cluster.controller.ledgers)
  }

  if earlier.is_unharmed() {
    confirmed_are_serving(cluster.sites, cluster.controller.ledgers)
  }
}

proof fn wave_keeps_confirmed(ledgers: [Ledger], earlier: [Ledger], limits: Limits) {
  require have_no_news(ledgers, earlier), keep_floor(ledgers, earlier, limits)
  claim confirmed_in(ledgers) >= min(confirmed_in(earlier), limits.desired - limits.unavailable)

  if ready_in(ledgers) >= limits.desired - limits.unavailable {
    sum_le(ledgers, ledger => ready_on(ledger), ledger => confirmed_on(ledger))
  } else {
    confirmed_are_no_fewer(ledgers, earlier)
  }
}
