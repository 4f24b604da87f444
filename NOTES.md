# Notes

## Open questions
None.

## Rules that must always hold
The ceiling is the desired count plus the surge. The floor is the desired count less the number that
may be unavailable, or 0.

1. I never get more instances than my ceiling, however late, lost or repeated the messages are.
2. No retirement takes the count of instances known to be ready below my floor.
3. No healthy instance is retired while an unready old one is left.
4. An instance that has gone never comes back.
5. If the hosts can be reached, the open ones have room, my version works and my limits allow a swap,
   I end up with exactly the count and version that I last asked for, once any failed instance has
   recovered. Any fleet whose hosts keep going silent may need a longer `timeout` for that, especially
   with a long drain. After an abort, the version is the one that it rolled back to.
6. If a release stops short, I'm told why.
7. The same scenario and seed always print the same thing.
8. A host that has reported for 1,000 ticks with no late report goes silent after exactly the usual
   wait, whatever happened to it before.
9. No starting or unconfirmed instance of my version is retired while one that an answering host last
   reported as failed is kept.
10. While a release is on trial, no creation takes its version above my canary count, however late,
    lost or repeated the messages are.
11. No tick ends with a guarded release still wanted and unfinished after its deadline or a known
    failure. An abort only lands on a release that finished, or the `running` version.
12. Trials and aborts keep to my ceiling and floor.
13. A host never has an instance when it's noted empty, and gets none until I open it, however late,
    lost or repeated the messages are.
14. A run never ends done with an instance on a closed host.
15. For a healthy service, closing a host ends done whenever a release onto the open hosts would.
16. Only a comment is ever left unread.
17. A silence alone never starts a soak over, and a paused tick never counts toward one.
18. A stall names every closed host that has an instance known ready.

## Other rules
- Every version but the one that's wanted now is old. The controller retires unready old instances,
  then those on closed hosts, then healthy old ones, then any surplus of the wanted version: failed
  first, then starting or unconfirmed, then ready. Those on closed hosts go in that same order. Within
  a kind, it takes the host with the most of that kind alone, then the lowest-numbered, and its newest.
- An unconfirmed, starting or failed instance is unready. A broken version's instance has failed once
  its startup is over. One that's reported as starting after `recover` no longer counts as failed.
- A retirement is never taken back, even by a rollback.
- Unready old instances are all retired at once, even if that leaves nothing to recover.
- An unready instance of the wanted version isn't replaced, even if it has failed, unless its host is
  closed. It stalls the release. Only a guarded release that hasn't finished rolls back by itself.
- When the ceiling is lowered, unconfirmed creations that no longer fit are withdrawn, though an order
  that's on its way can still start them. Those that fit stand, and can start while retired ones are
  still there. So the count can be above the new ceiling for a while, and can even rise. No more are
  ordered until it's below it again.
- A silent host's instances aren't known to be ready, and only its unready old ones are retired,
  and unconfirmed ones that don't fit under a lowered ceiling. Those of the wanted version are
  replaced elsewhere, as far as the ceiling and any trial allow.
- A host that never answers keeps its instances counted, for good. A run isn't done while a silent
  host has any, even if they've all been replaced.
- A new instance goes to the open host with the fewest. Instances are never moved just to even them out.
- An instance that was ordered before its host was closed can still start there. It's counted, so the
  host isn't noted empty until it has gone.
- Until it's retired, an instance on a closed host still counts toward its release's soak and finish,
  and its failure still aborts a guarded release.
- While a closed host's starting or unconfirmed instance waits for a failed one elsewhere (rule 9), it's
  replaced, and the host's other instances don't wait for it. `can't move` doesn't count it.
- Opening a host and closing it again is a new closing, even within one tick.
- Surge and unavailable may both be 0. A release or a closing then stalls, and says so.
- Releasing the version that's already wanted does nothing, whatever its parts. A rollback with no
  release to undo is bad input, unless there has been an abort. Neither one sets the wanted version,
  so neither changes an exit code of 4.
- A trial can begin with more than its canary count, as after a rollback to a release that had passed.
  They're kept, and those that are still unconfirmed can start during the trial.
- A tick in which `replicas` is 0 makes a soak start over, even a paused one.
- While `replicas` is 0 and no instances are left, the verdict is `done`, even on trial, and a deadline
  still aborts the release. If `patience` runs out first, the reason is the trial's line, or after the
  trial `v2 can't finish while replicas is 0`.
- A trial can pass and miss its deadline in the same tick, and then both are noted.
- An abort can land on an earlier release of the same version, as in `abort v1 (failed), rollback to v1`.
- The simulator calls a stall when only another event, a deadline, or a host going silent by bad luck
  could change anything, so a slow release isn't one, and nor is a soak unless it's paused. The reasons
  come from what the controller knows. A run goes on after a stall if events remain, or a deadline is
  pending.
- The trial's line in the reasons gives all of its version that are known ready, even if that's more
  than the trial needs.
- The first version is deployed on a perfect network before the clock starts, and `patience` doesn't
  cover that. If it's broken or doesn't fit, the run starts stalled.
- Delays begin at tick 0, so with a timeout that's shorter than the delay, every host starts by going
  silent.
- Events in the same tick happen in the order that they're written, before anything else in that tick.
- A cut loses the messages that are on their way. The controller itself never crashes.
- White space is a space, a tab or a form feed. Any other space, such as a no-break one, is part of its
  word, and so is a `#` after it.
- Counts and ticks up to 1,000,000 are accepted, however long the run would take.
