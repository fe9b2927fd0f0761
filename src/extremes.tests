import ./entry { Entry }
import ./model { GameSeed }

test "the least and the most that the prizes can cost are the model's" (
  seed: GameSeed,
  extra: u8,
  more_entries: u8,
) {
  game = seed.game(max_balls: 6)
  held = model.held_numbers(game, extra)
  entries = 1 + Int(more_entries) % 6
  costs = model.costs(game, held, entries).keys().sorted()
  prizes = Prizes.new(game, Entry.new(game, held))
  (least, most) = (Integer.from_int(costs[0]), Integer.from_int(costs[costs.size - 1]))
  expect must_exceed(prizes, entries, least.sub_int(1)) and not must_exceed(prizes, entries, least)

  var effort = Effort.new(60)
  expect may_exceed(prizes, entries, entries, most.sub_int(1), edit effort)
  expect not may_exceed(prizes, entries, entries, most, edit effort)

  var little = Effort.of_words(work: 1, memory: 1)
  expect may_exceed(prizes, entries, entries, most.sub_int(1), edit little)
}

test "the model's costs are those of every draw and every set of entries" (
  seed: GameSeed,
  extra: u8,
  more_entries: u8,
) {
  game = seed.game(max_balls: 4)
  held = model.held_numbers(game, extra)
  entries = 1 + Int(more_entries) % 3
  costs = model.costs(game, held, entries)
  listed =
    model.all_payouts(game, held, entries).map(paid => 1_000_000 * (paid.fixed + paid.shared))
  expect Set.of(listed) == Set.of(costs.keys())
  for cost, ways in costs {
    expect ways.mul_int(listed.size)
      == model.ways_above(costs, -1).mul_int(listed.count(paid => paid == cost))
  }
}
