import ./sample { SampleSeed }

test "the bounds hold the model's chance at any limit, and are exact with enough bits" (
  seed: SampleSeed,
) {
  sample = seed.sample(max_balls: 6, max_entries: 12)
  (entries, cost) = (sample.entries, sample.cost)
  (first, last) = (Integer.from_int(cost - 1), Integer.from_int(cost))
  for (bits, work) in [(8, 100_000_000), (1024, 100_000_000), (128, 10_000)] {
    var counter = Counter.new(sample.prizes, entries, first, last, bits)
    var effort = Effort.of_words(work, memory: 100_000_000)
    for limit in [cost - 1, cost, cost / 2, cost * 2] {
      chance = counter.chance_above(entries, Integer.from_int(limit), edit effort)
      sample.check_bounds(limit, chance)
      if bits == 1024 and cost - 1 <= limit <= cost { expect chance.high.is_at_most(chance.low) }
    }
  }
}
