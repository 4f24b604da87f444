// Returns the stage after each tick, given how many are known ready in it and how many are desired.
fn stages(guard: Guard?, ticks: [(Int, Count)]) -> List<Stage> {
  var rollout = Rollout(guard), found = List<Stage>()
  for (known_ready, desired) in ticks {
    _ = rollout.tick(known_ready, silent_ready: 0, desired: desired)
    found.push(rollout.stage)
  }

  found
}

test "a soak starts over after a tick with too few ready" {
  expected: List<Stage> = [
    :gathering,
    :soaking(0),
    :soaking(1),
    :gathering,
    :soaking(0),
    :soaking(1),
    :replacing,
  ]
  ticks: List<(Int, Count)> = [(1, 4), (2, 4), (2, 4), (1, 4), (2, 4), (3, 4), (2, 4)]
  expect stages(Guard { canary: 2, soak: 2 }, ticks) == expected
}

test "a trial's size follows the desired count, up to the canary count" {
  expect Rollout(Guard { canary: 3 }).trial_size(2) == 2
  expect Rollout(Guard { canary: 3 }).trial_size(5) == 3
  expect Rollout(Guard {}).trial_size(5) == 5
  expect Rollout(none).trial_size(5) is none
}

test "a release can pass and finish in one tick, and then stays finished" {
  expect stages(Guard {}, [(4, 4), (0, 4)]) == [Stage.finished, :finished]
}

test "nothing soaks, passes or finishes while no instance is desired" {
  expect stages(none, [(1, 0)]) == [Stage.replacing]
  expect stages(Guard {}, [(1, 0)]) == [Stage.gathering]
  expect stages(Guard { soak: 5 }, [(1, 1), (1, 0)]) == [Stage.soaking(0), :gathering]
}

test "silent hosts' instances pause a soak that has begun, if they make up the count" {
  var rollout = Rollout(Guard { canary: 2, soak: 2 })
  ticks: List<(Int, Int, Stage)> = [
    (1, 1, :gathering),
    (2, 0, :soaking(0)),
    (0, 2, :paused(0)),
    (0, 1, :gathering),
    (0, 2, :gathering),
    (2, 1, :soaking(0)),
    (2, 0, :soaking(1)),
    (1, 1, :paused(1)),
    (1, 2, :paused(1)),
    (2, 0, :replacing),
  ]

  for (known_ready, silent_ready, stage) in ticks {
    _ = rollout.tick(known_ready, silent_ready, desired: 4)
    expect rollout.stage == stage
  }
}
