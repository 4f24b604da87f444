# Notes
README.md explains the words that are used here.

## Rules that must always hold
They hold during trials, aborts and closings too, however late, lost or repeated the messages are.

1. I never get more instances than my ceiling, except just after I lower it. Then the unconfirmed
   creations that no longer fit are withdrawn, though an order that's on its way can still start them.
   Those that fit stand, and can start while retired ones are still there. So the count can be above
   the new ceiling for a while, and can even rise, but no more are ordered until it's below it again.
2. No retirement takes the count of instances known to be ready below my floor.
3. No healthy instance is retired while an unready old one is left.
4. No starting or unconfirmed instance of my version is retired while one that an answering host last
   reported as failed is kept.
5. An instance that has gone never comes back.
6. If the hosts can be reached, the open ones have room, my version works and my limits allow a swap,
   I end up with exactly the count and version that I last asked for, once any failed instance has
   recovered. So for a healthy service, closing a host ends done whenever a release onto the open hosts
   would. After an abort, the version is the one that it rolled back to. Any fleet whose hosts keep
   going silent may need a longer `timeout`, especially with a long drain.
7. If a run stops short, I'm told why, and every closed host with an instance known ready is named.
8. While a release is on trial, no creation takes its version above my canary count.
9. A silence alone never starts a soak over, and a paused tick never counts toward one.
10. No tick ends with a guarded release still wanted and unfinished after its deadline or a known
    failure. An abort only lands on a release that finished, or the `running` version.
11. A host never has an instance when it's noted empty, and gets none until I open it. A run never ends
    done with an instance on a closed host.
12. A host that has reported for 1,000 ticks with no late report goes silent after exactly the usual
    wait, whatever happened to it before.
13. Only a comment is ever left unread.
14. The same scenario and seed always print the same thing.

## Other rules
### Creating and retiring
- A new instance goes to the open host with the fewest. Instances are never moved just to even them out.
- The usual order of retirement is unready old instances, then healthy old ones, then any surplus of the
  wanted version: failed first, then starting or unconfirmed, then ready. Within a kind, the controller
  takes the host with the most of that kind alone, then the lowest-numbered, and its newest.
- A retirement is never taken back, even by a rollback.
- An unconfirmed, starting or failed instance is unready. A broken version's instance has failed once
  its startup is over. One that's reported as starting after `recover` no longer counts as failed.
- An unready instance of the wanted version on an open host isn't replaced, even if it has failed. It
  stalls the release.
- Surge and unavailable may both be 0. A release or a closing then stalls, and says so.

### Silent and closed hosts
- On a silent host, only unready old instances are retired, and unconfirmed ones that don't fit under a
  lowered ceiling. Those of the wanted version are replaced elsewhere, as far as the ceiling and any
  trial allow.
- A host that never answers keeps its instances counted, for good. A run isn't done while a silent
  host has any, even if they've all been replaced.
- While a closed host's starting or unconfirmed instance waits for a failed one elsewhere, it's
  replaced, and the host's other instances don't wait for it.
- Opening a host and closing it again is a new closing, even within one tick.

### Releases and trials
- Releasing the version that's already wanted does nothing, whatever its parts. Until there has been an
  abort, a rollback with no release to undo is bad input. Neither one sets the wanted version, so
  neither changes an exit code of 4.
- A trial can begin with more than its canary count, as after a rollback to a release that had passed.
  They're kept, and those that are still unconfirmed can start during the trial. The trial's line in
  the reasons gives all that are known ready, even if that's more than it needs.
- A tick in which `replicas` is 0 makes a soak start over, even a paused one. Once no instances are
  left, the verdict is `done`, even on trial, and a deadline still aborts the release. If `patience`
  runs out first, the reason is the trial's line, or after the trial
  `v2 can't finish while replicas is 0`.
- A trial can pass and miss its deadline in the same tick, and then both are noted.
- An abort can land on an earlier release of the same version, as in `abort v1 (failed), rollback to v1`.

### The simulation
- A stall is called when only another event, a deadline, or a host going silent by bad luck could change
  anything, so a slow release isn't one. The reasons come from what the controller knows.
- The first version is deployed on a perfect network before the clock starts, and `patience` doesn't
  cover that. If it's broken or doesn't fit, the run starts stalled.
- Delays begin at tick 0, so with a timeout that's shorter than the delay, every host starts by going
  silent.
- Events in the same tick happen in the order that they're written, before anything else in that tick.
- The controller itself never crashes.
- White space is a space, a tab or a form feed. Any other space, such as a no-break one, is part of its
  word, and so is a `#` after it.
