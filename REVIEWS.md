# Reviews

## 2027-01-07, after closed hosts were added
**No bug found.** In the inputs below, `;` stands for a new line.

### What was tried
All of it went through the built program.
- 60,000 random scenarios that mix closings, guarded releases, rollbacks, resizes, cuts, crashes and
  failures, on slow and lossy networks. Each table was checked for the ceiling, the floor, the capacity
  and the `is empty` notes, and for ending done once the faults were mended, if there was room to swap.
- About 3,000 fleets that can finish a release on just their open hosts. Closing the others always
  ended done.
- By hand: closing every host, a crashed or cut one, or one with an order on its way, and closing
  during a trial, an abort or a stall.
- Odd and bad input: host and version names, CRLF and a byte order mark, an empty file, a folder, the
  program's own output, and a full disk.
- Size: 1,000,000 hosts, an event at tick 1,000,000, 100 hosts closed in turn, and 100,000 replicas.

### For the owner to decide
README.md or NOTES.md allows each of these, but they could hurt a user. The worst is first.

1. **A stall doesn't say that a closed host is still in use.**
   `running v1; replicas 6; surge 2; at 1 fail 1 v1; at 5 close h2` stalls at 13, and h2 is never
   empty. The only reason is `v1 has 1 instance not ready`, about an instance on h1. Nothing names h2,
   or the floor that keeps its last instance there. This is the second open question in NOTES.md.
2. **An instance can start on a host after it's closed.** In `running v1; replicas 2; at 1 cut h3;
   at 2 release v2 canary 1 soak 5; at 3 close h3; at 6 heal h3`, h3 has nothing when it's closed. The
   canary that was ordered at 2 starts there after the `heal`, and the trial passes on it. h3 isn't
   noted empty until 24, so it's that note, and not the `close`, that makes a host safe to patch.
3. **A failure elsewhere holds up a closed host's starting instance.** In `running v1; replicas 3;
   surge 2; version v1 startup 30; at 1 replicas 5; at 2 fail 1 v1; at 5 close h2`, the ticket would
   retire h2's starting instance at 5. Nothing is retired until 37. This is the first open question.
4. **Healthy instances are retired while a crash is still unnoticed.** In `running v1; replicas 6;
   surge 0; unavailable 1; at 1 crash h3; at 2 close h1`, the crash leaves 4 really ready, and the
   closing twice takes that to 3, against a floor of 5. The floor only holds of the known count.
5. **The real count can rise above a ceiling that has just been lowered.** `running v1; replicas 2;
   delay 5; at 1 replicas 10; at 2 replicas 2` goes from 2 instances to 10 at tick 6, under a ceiling
   of 3, since the order was already on its way.
6. **A very large fleet is slow even when little happens.** `running v1; replicas 100000; hosts 1000;
   surge 1000; at 1 close h1` moves 100 instances in 9 ticks, but takes about 2 minutes.

### What's called proved
Four slips were planted together in a scratch copy, and all 207 claims were still proved: a tick heals
every cut, a tick restarts every crashed host, the `running` version doesn't count as finished, and the
controller is given the wrong `timeout`. The program has none of them. But README.md called the first
three proved, and didn't name the fourth as a gap.

## 2027-01-07, a second look, at long times
**One bug found.** As above, `;` stands for a new line.

### The bug: a small, lossy fleet with a long drain never ends its release
`running v1; replicas 20; hosts 10; surge 10; loss 60%; version v2 drain 3600; at 1 release v2; seed 2`

- **The right answer** is `done` with exactly 20 of v2, and exit 0. Nothing is cut, crashed, full or
  broken, and `timeout` is the default, so rule 5 in NOTES.md promises that. Its one exception is "a very
  large, lossy fleet", and this one has 10 hosts. The ticket on strengthening named the same symptom as
  a gap, and test/flaky.sh asks for at most three creations for each replica.
- **The program** has 20 of v2 ready and no v1 at tick 39. It then creates and retires more of v2 for
  the rest of the run, and is never back at 20. It ends `out of time` with exit 1, 25 instances and 410
  creations. With `patience 1000000` it's still out of time, with 30 instances and 3,898 creations. The
  only reason is `waiting for hosts to confirm 5 orders`, which doesn't point to the `timeout`.
- It's done at tick 32 with `seed 1`, at 42 with `timeout 30`, and at 53 with the default drain.
- These end out of time in the same way, the first with no loss at all:
  - `running v1; replicas 10; hosts 5; surge 10; delay 1..5; timeout 3; version v2 drain 3600;
    at 1 release v2; seed 2`
  - `running v1; replicas 100; hosts 50; surge 25; loss 60%; version v2 drain 600; at 1 release v2;
    seed 4`. That's the fleet of test/flaky.sh, with less loss.

### What was tried
All of it went through the built program.
- About 3,000 healthy releases on 3 to 50 lossy or jittery hosts, with startups and drains of up to
  3,600 ticks, and a few long soaks.
- About 12,000 random scenarios with fixed delays, every kind of event, and startups, drains, soaks and
  timeouts of up to 1,200 ticks. Reordering the lines, renaming the versions or changing the seed changed
  nothing else. Each last verdict stood for 5,000 more ticks. Those with no broken version and no
  capacity ended done once their faults were mended.
- Text that resembles the syntax, wide and combining characters in names, links, a slow pipe, closed
  standard streams and odd flags.
- Size: 500 versions, 100,000 releases and 30,000 cuts, each in under 2 seconds.

README.md's "What's proved" wasn't checked again.

### For the owner to decide
Each of these follows from the rules as they're given, but could hurt a user. The worst is first.

1. **On a lossy network, a good release may never pass a long soak, even on three hosts.** In
   `running v1; replicas 6; loss 60%; at 1 release v2 canary 3 soak 10000; patience 1000000`, the canaries
   stay ready, but each brief silence starts the soak over. It ends out of time, and the only reason is
   `v2 is on trial, with 3 of 3 known ready`. With `timeout 30` it's done at 10,072. With a deadline, a
   good release is aborted: `running v1; replicas 10; hosts 10; loss 60%; at 1 release v2 soak 3600
   deadline 50000` exits with 4. The rules for soaks and for waits require this, so rule 5 promises too
   much in excepting only very large fleets.
2. **Old instances that are lost during a trial aren't replaced until it ends.** `running v1; replicas 6;
   at 1 release v2 canary 1 soak 500; at 10 fail 6 v1; at 20 recover v1` retires the failed ones at 11, so
   none is left to recover. One instance serves, against a floor of 6, until tick 510. No stall is
   called, and the run exits with 0.
3. **A `#` inside a word silently drops the rest of the line.** In `running v1; replicas 2;
   version v2#7 broken; at 1 release v2#7 canary 1 soak 5`, both `broken` and the guard are lost, and the
   run ends done. `running build#11; replicas 2; at 1 release build#12` releases nothing, and is done too.
4. **A planned rollback undoes a good release if an abort got there first.** In `running v1; replicas 2;
   version v3 broken; at 1 release v2; at 50 release v3 canary 1; at 100 rollback`, the abort returns to
   v2 at 55. The `rollback` that was meant for v3 then takes the fleet to v1, with exit 0.
