# A bad network, a host that's cut off, a resize and a rollback, all in one release.
running v1
replicas 8
surge 2
unavailable 2
hosts 4
delay 1..5
loss 20%
repeats 10%
version v2 startup 6 drain 3

at 1 release v2
at 12 cut h2
at 20 replicas 10
at 70 heal h2
at 75 release v3
at 90 rollback
