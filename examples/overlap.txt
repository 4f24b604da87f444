# v2 turns out to be broken, and v3 is released while v1 and v2 are both still running.
running v1
replicas 6
surge 2
unavailable 1
version v2 broken

at 1 release v2
at 15 release v3
