import ./entry { Entry }
import ./fraction { Fraction }
import ./model { GameSeed }

test "bounds from rounded prizes hold the model's chance" (
  seed: GameSeed,
  extra: u8,
  more_entries: u8,
  place: u16,
  unit: u8,
) {
  game = seed.game(max_balls: 5)
  held = model.held_numbers(game, extra)
  entries = 1 + Int(more_entries) % 8
  costs = model.costs(game, held, entries)
  funds = costs.keys()[Int(place) % costs.size]
  exact = Fraction { top: model.ways_above(costs, funds), bottom: model.ways_above(costs, -1) }

  prizes = Prizes.new(game, Entry.new(game, held))
  var effort = Effort.new(60)
  pennies = Integer.from_int(Int(unit) + 1)
  close = counted_in_units(prizes, entries, Integer.from_int(funds), pennies, edit effort)
  expect close.low.is_at_most(exact) and exact.is_at_most(close.high)
}
