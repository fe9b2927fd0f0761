import ./entry { Entry }
import ./fraction { Fraction }
import ./model { GameSeed }

test "the bounds hold the model's chance at any limit, and are exact with enough bits" (
  seed: GameSeed,
  extra: u8,
  more_entries: u8,
  place: u16,
) {
  game = seed.game(max_balls: 6)
  held = model.held_numbers(game, extra)
  entries = 1 + Int(more_entries) % 12
  costs = model.costs(game, held, entries)
  prizes = Prizes.new(game, Entry.new(game, held))
  cost = costs.keys()[Int(place) % costs.size]
  (first, last) = (Integer.from_int(cost - 1), Integer.from_int(cost))
  for (bits, work) in [(8, 100_000_000), (1024, 100_000_000), (128, 10_000)] {
    var counter = Counter.new(prizes, entries, first, last, bits)
    var effort = Effort.of_words(work, memory: 100_000_000)
    for limit in [cost - 1, cost, cost / 2, cost * 2] {
      exact = Fraction { top: model.ways_above(costs, limit), bottom: model.ways_above(costs, -1) }
      chance = counter.chance_above(entries, Integer.from_int(limit), edit effort)
      expect chance.low.is_at_most(exact) and exact.is_at_most(chance.high)
      if bits == 1024 and cost - 1 <= limit <= cost { expect chance.high.is_at_most(chance.low) }
    }
  }
}
