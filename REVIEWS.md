# Reviews

## 2027-01-07, after closed hosts were added
**No bug found.** In the inputs below, `;` stands for a new line.

### What was tried
All of it went through the built program.
- 60,000 random scenarios that mix closings, guarded releases, rollbacks, resizes, cuts, crashes and
  failures, on slow and lossy networks. Each table was checked for the ceiling, the floor, the capacity
  and the `is empty` notes, and for ending done once the faults were mended, if there was room to swap.
- About 3,000 fleets that can finish a release on just their open hosts. Closing the others always
  ended done.
- By hand: closing every host, a crashed or cut one, or one with an order on its way, and closing
  during a trial, an abort or a stall.
- Odd and bad input: host and version names, CRLF and a byte order mark, an empty file, a folder, the
  program's own output, and a full disk.
- Size: 1,000,000 hosts, an event at tick 1,000,000, 100 hosts closed in turn, and 100,000 replicas.

### For the owner to decide
README.md or NOTES.md allows each of these, but they could hurt a user. The worst is first.

1. **A stall doesn't say that a closed host is still in use.**
   `running v1; replicas 6; surge 2; at 1 fail 1 v1; at 5 close h2` stalls at 13, and h2 is never
   empty. The only reason is `v1 has 1 instance not ready`, about an instance on h1. Nothing names h2,
   or the floor that keeps its last instance there. This is the second open question in NOTES.md.
2. **An instance can start on a host after it's closed.** In `running v1; replicas 2; at 1 cut h3;
   at 2 release v2 canary 1 soak 5; at 3 close h3; at 6 heal h3`, h3 has nothing when it's closed. The
   canary that was ordered at 2 starts there after the `heal`, and the trial passes on it. h3 isn't
   noted empty until 24, so it's that note, and not the `close`, that makes a host safe to patch.
3. **A failure elsewhere holds up a closed host's starting instance.** In `running v1; replicas 3;
   surge 2; version v1 startup 30; at 1 replicas 5; at 2 fail 1 v1; at 5 close h2`, the ticket would
   retire h2's starting instance at 5. Nothing is retired until 37. This is the first open question.
4. **Healthy instances are retired while a crash is still unnoticed.** In `running v1; replicas 6;
   surge 0; unavailable 1; at 1 crash h3; at 2 close h1`, the crash leaves 4 really ready, and the
   closing twice takes that to 3, against a floor of 5. The floor only holds of the known count.
5. **The real count can rise above a ceiling that has just been lowered.** `running v1; replicas 2;
   delay 5; at 1 replicas 10; at 2 replicas 2` goes from 2 instances to 10 at tick 6, under a ceiling
   of 3, since the order was already on its way.
6. **A very large fleet is slow even when little happens.** `running v1; replicas 100000; hosts 1000;
   surge 1000; at 1 close h1` moves 100 instances in 9 ticks, but takes about 2 minutes.

### What's called proved
Four slips were planted together in a scratch copy, and all 207 claims were still proved: a tick heals
every cut, a tick restarts every crashed host, the `running` version doesn't count as finished, and the
controller is given the wrong `timeout`. The program has none of them. But README.md called the first
three proved, and didn't name the fourth as a gap.
