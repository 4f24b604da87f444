import ./simulation

// Plays a scenario with four instances of v1 on two hosts, and returns the final note and reasons.
fn ending(lines: Str) -> Text {
  text = "running v1; replicas 4; hosts 2; {lines}".replace("; ", "\n")
  rows = simulation.run(scenario.parse(text)).rows
  last = rows[rows.size - 1]
  (last.notes.last_items(1) + last.reasons).join("\n")
}

// Releases and limits

test "a broken version" {
  expect ending("unavailable 1; version v2 broken; at 1 release v2") == """
    stalled
    v2 has 2 instances not ready
    can't create 2 more of v2: 5 counted, and the ceiling is 5
    can't retire 3 old instances: 3 known ready, and the floor is 3
    """
}

test "limits that leave no room" {
  expect ending("surge 0; at 1 release v2") == """
    stalled
    surge and unavailable are both 0, which leaves no room for a swap
    can't create 4 more of v2: 4 counted, and the ceiling is 4
    can't retire 4 old instances: 4 known ready, and the floor is 4
    """
}

test "no surge isn't blamed when some may be unavailable" {
  expect ending("surge 0; unavailable 1; version v2 broken; at 1 release v2") == """
    stalled
    v2 has 1 instance not ready
    can't create 3 more of v2: 4 counted, and the ceiling is 4
    can't retire 3 old instances: 3 known ready, and the floor is 3
    """
}

test "full hosts" {
  expect ending("capacity 2; at 1 replicas 5") == """
    stalled
    can't create 1 more of v1: every host is full
    """
}

test "instances that fail after they were ready" {
  expect ending("at 1 fail 3 v1") == "stalled\nv1 has 3 instances not ready"
}

test "a stall ends when its cause does" {
  expect ending("version v2 broken; at 1 release v2; at 50 rollback") == "done"
  expect ending("surge 0; at 1 release v2; at 50 unavailable 1") == "done"
  expect ending("at 1 crash h2; at 50 restart h2") == "done"
  expect ending("at 1 fail 3 v1; at 50 recover v1") == "done"
}

test "a slow release isn't a stall" {
  expect ending("version v2 startup 500; delay 40; at 1 release v2") == "done"
}

test "time runs out" {
  expect ending("delay 9; patience 3; at 1 replicas 3")
    == "out of time\nwaiting for hosts to confirm 1 order"
  expect ending("patience 0; at 1 crash h1")
    == "out of time\nthe controller sees nothing to do, but its reports are behind"
}

// Silent hosts

test "a crashed host, and no room elsewhere" {
  expect ending("capacity 2; at 1 crash h2") == """
    stalled
    h2 is silent, with 2 instances counted but not known to be ready
    can't create 2 more of v1: every host is full or silent
    """
}

test "a network that loses everything" {
  expect ending("loss 100%; at 20 release v2") == """
    stalled
    h1 is silent, with 2 instances counted but not known to be ready
    h2 is silent, with 2 instances counted but not known to be ready
    can't create 4 more of v2: every host is silent
    """
}

test "a stall isn't called while a host that was just healed is sure to go silent" {
  // h1's next report comes 5 ticks too late, so its failed instance is replaced on h2.
  short_cut = "delay 20; at 1 fail 1 v1; at 30 cut h1; at 45 heal h1"
  expect ending("{short_cut}; at 500 surge 1") == "done"  // That event changes nothing.
  expect ending(short_cut) == "done"
}

test "a count of silences is written with commas" {
  // Each host is silent from tick 0 until its first report.
  text = "running v1\nreplicas 0\nhosts 1200\ntimeout 0\ndelay 3\npatience 3\n"
  rows = simulation.run(scenario.parse(text + "at 0 release v2 deadline 9")).rows
  expect rows[rows.size - 1].reasons.last()
    == "hosts went silent and came back 1,200 times, so a longer timeout may help"
}

// Guarded releases

test "a trial is only held back from what it would allow" {
  expect ending("version v2 startup 50; patience 9; at 1 release v2 canary 3") == """
    out of time
    v2 is on trial, with 0 of 3 known ready
    v2 has 1 instance not ready
    can't create 2 more of v2: 5 counted, and the ceiling is 5
    can't retire 3 old instances: 4 known ready, and the floor is 4
    """
}

test "time runs out during a soak, even if every instance has been replaced" {
  expect ending("patience 99; at 1 release v2 canary 1 soak 500")
    == "out of time\nv2 is on trial, with 1 of 1 known ready"
  expect ending("patience 99; at 1 release v2 soak 500")
    == "out of time\nv2 is on trial, with 4 of 4 known ready"
}

test "a stalled run is out of time if its patience ends before its deadline" {
  stuck = "capacity 2; at 1 release v2 canary 1 deadline 50"
  expect ending("{stuck}; patience 50") == "done"
  expect ending("{stuck}; patience 49") == """
    out of time
    v2 is on trial, with 0 of 1 known ready
    can't create 1 more of v2: every host is full
    can't retire 1 old instance: 4 known ready, and the floor is 4
    """
}

test "a deadline is still pending while replicas is 0" {
  release = "patience 50; at 1 release v2 canary 1 deadline 500"
  expect ending("{release}; at 1 replicas 0")
    == "out of time\nv2 is on trial, with 0 of 0 known ready"
  expect ending("{release}; at 8 replicas 0") == "out of time\nv2 can't finish while replicas is 0"
}

// Closed hosts

test "no room, while a host is closed and once it's open again" {
  closed = "capacity 2; at 1 replicas 0; at 10 close h2; at 20 replicas 5"
  expect ending(closed)
    == "stalled\ncan't create 3 more of v1: every host is closed, full or silent"
  expect ending("{closed}; at 30 open h2")
    == "stalled\ncan't create 1 more of v1: every host is full"
}

test "a run isn't done while the limits keep an instance on a closed host" {
  expect ending("surge 0; at 1 close h2") == """
    stalled
    surge and unavailable are both 0, which leaves no room for a swap
    can't create 2 more of v1: 4 counted, and the ceiling is 4
    can't move 2 instances off h2: 4 known ready, and the floor is 4
    """
  expect ending("at 1 close h1; at 1 close h2") == """
    stalled
    can't create 4 more of v1: every host is closed, full or silent
    can't move 2 instances off h1: 4 known ready, and the floor is 4
    can't move 2 instances off h2: 4 known ready, and the floor is 4
    """
}

test "a failed instance holds up a closing, until it recovers" {
  stuck = "surge 2; at 1 fail 1 v1; at 5 close h2"
  expect ending(stuck) == """
    stalled
    v1 has 1 instance not ready
    can't move 1 instance off h2: 4 known ready, and the floor is 4
    """
  expect ending("{stuck}; at 50 recover v1") == "done"
}
