test "each copy arrives after its own delay, so messages overtake each other" {
  var channel = Channel<Int> {}
  channel.send(1, [3])
  channel.send(2, [1, 3])
  channel.send(3, [])
  expect channel.tick() == [2]
  expect channel.tick().is_empty()
  expect channel.tick() == [1, 2]
  expect channel.packets.is_empty()
}

test "fates are drawn at about the rates that were asked for" {
  conditions = Conditions { min_delay: 2, max_delay: 4, loss: 20, repeats: 50 }
  var rng = random.new(1)
  fates = List.filled_by(10_000, _ => conditions.draw_delays(edit rng))
  expect 1800 < fates.count(delays => delays.size == 0) < 2200
  expect 3800 < fates.count(delays => delays.size == 2) < 4200
  expect Set.of(fates.flat_map(delays => delays)) == Set.of([2, 3, 4])
}

test "a perfect network delivers once, and a dead one never" (seed: u32) {
  var rng = random.new(seed)
  expect Conditions {}.draw_delays(edit rng) == [1]
  expect Conditions { loss: 100 }.draw_delays(edit rng).is_empty()
}
