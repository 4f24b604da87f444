# Notes

## Open questions
- **Should unready old instances be kept in case they recover?** The spec's only restraint on a
  retirement is the floor, so they're all retired at once. If every old instance is briefly unready
  during a release of a broken version, nothing is left to recover.
- **What about a host that never answers again?** Its instances may still be running, so they count
  toward the ceiling until it reports. That can stall a release for good. Nothing writes a host off.
- **What does the ceiling mean just after it's lowered?** Instances that were already ordered can
  still start, so the count can be above the new ceiling for a while. No more are ordered until it's
  below it again.

## Rules that must always hold
The ceiling is the desired count plus the surge. The floor is the desired count less the number that
may be unavailable, or 0.

1. I never get more instances than my ceiling, however late, lost or repeated the messages are.
2. No retirement takes the count of instances known to be ready below my floor.
3. No healthy instance is retired while an unready old one is left.
4. An instance that has gone never comes back.
5. If the hosts can be reached and have room, my version works and my limits allow a swap, I end up
   with exactly the count and version that I last asked for.
6. If a release stops short, I'm told why.
7. The same scenario and seed always print the same thing.
