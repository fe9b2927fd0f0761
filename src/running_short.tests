import ./sample { SampleSeed }

test "bounds from rounded prizes hold the model's chance" (seed: SampleSeed, unit: u8) {
  sample = seed.sample(max_balls: 5, max_entries: 8)
  (funds, pennies) = (Integer.from_int(sample.cost), Integer.from_int(Int(unit) + 1))
  var effort = Effort.new(60)
  close = counted_in_units(sample.prizes, sample.entries, funds, pennies, edit effort)
  sample.check_bounds(sample.cost, close)
}
