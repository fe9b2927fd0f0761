import ./entry { Entry }
import ./fraction { Fraction }
import ./model { GameSeed }

test "the bounds hold the model's chance at any limit" (
  seed: GameSeed,
  extra: u8,
  more_entries: u8,
  place: u16,
) {
  game = seed.game(max_balls: 5)
  held = model.held_numbers(game, extra)
  entries = 1 + Int(more_entries) % 20
  costs = model.costs(game, held, entries)
  prizes = Prizes.new(game, Entry.new(game, held))
  cost = costs.keys()[Int(place) % costs.size]
  var effort = Effort.new(60)
  for limit in [cost - 1, cost] {
    exact = Fraction { top: model.ways_above(costs, limit), bottom: model.ways_above(costs, -1) }
    chance = chance_above(prizes, entries, entries, Integer.from_int(limit), edit effort)
    expect chance.low.is_at_most(exact) and exact.is_at_most(chance.high)
  }
}
