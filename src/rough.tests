import ./sample { SampleSeed }

test "the bounds hold the model's chance at any limit" (seed: SampleSeed) {
  sample = seed.sample(max_balls: 5, max_entries: 20)
  entries = sample.entries
  var effort = Effort.new(60)
  for limit in [sample.cost - 1, sample.cost] {
    chance = chance_above(sample.prizes, entries, entries, Integer.from_int(limit), edit effort)
    sample.check_bounds(limit, chance)
  }
}
