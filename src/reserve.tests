import ./counting { zero }
import ./entry { Entry }
import ./game { Game, Money, Prize, RiskLimit, TwoPlaces }
import ./game_file
import ./model { GameSeed }
import ./report
import ./running_short
import ./sample { SearchSeed }

test "the need is the model's, and is within the bounds whenever the effort runs out" (
  seed: SearchSeed,
) {
  set_time_limit(120s)
  game = Game { ..seed.game.game(max_balls: 6), price: TwoPlaces.units(seed.price) }
  fewest = 1 + Int(seed.fewest) % 4
  sales = Sales { fewest, most: fewest + Int(seed.more) % 8 }
  check_need(game, model.held_numbers(game, seed.extra), seed.risk.fraction(), sales)
}

const tiers: List<(Text, Text, Text)> = [
  ("shares 30", "pays 4", "pays 0"),
  ("pays 40", "shares 12.3457%", "pays 0.50"),
  ("shares 250%", "shares 5", "pays 1"),
  ("shares 60%", "shares 40%", "shares 0.01"),
]

// These have counts that outgrow the first precision, and needs that rise, fall and stay level.
test "so it is over a longer range" {
  set_time_limit(120s)
  (top, middle, low) = each(tiers)
  game = game_file.parse("""
    price: 1
    budget: 1
    pool main: pick 3 of 10
    tier Top: 3 main {top}
    tier Middle: 2 main {middle}
    tier Low: exactly 0 main {low}
    """)

  check_need(game, [3], Fraction.of_ints(each(0, 1, 10), 100), Sales { fewest: 1, most: 30 })
}

fn check_need(game: Game, held: [Int], risk: Fraction, sales: Sales) {
  (pennies, at) = model.largest_need(game, held, risk.top, risk.bottom, sales.fewest, sales.most)
  sum = Integer.from_int(pennies)
  prizes = Prizes.new(game, Entry.new(game, held))
  unknown = Reserve { sum: zero, short_chance: Bounds.any_chance() }
  var effort = Effort.new(60)
  expect needed(prizes, risk, sales, unknown, edit effort) == :exactly(sum, at)

  for work in [1, 300, 3000, 10_000, 30_000, 100_000] {
    var little = Effort.of_words(work, memory: 1000 + work / 10)
    found = needed(prizes, risk, sales, unknown, edit little)
    if found is :between(low, high) {
      expect little.is_spent() and low.compare(sum) <= 0 and sum.compare(high) <= 0
    } else {
      expect found == :exactly(sum, at)
    }

    expect found.verdict(sum) != :not_enough and found.verdict(sum.sub_int(1)) != :enough
  }
}

test "with any effort, the need is bounded as the chance for the reserve that's held would have it" (
  seed: SearchSeed,
) {
  set_time_limit(120s)
  game = Game { ..seed.game.game(max_balls: 5), price: TwoPlaces.units(seed.price) }
  (numbers, risk) = (model.held_numbers(game, seed.extra), seed.risk.fraction())
  fewest = 1 + Int(seed.fewest) % 4
  sales = Sales { fewest, most: fewest + Int(seed.more) % 3 }
  (need, at) = model.largest_need(game, numbers, risk.top, risk.bottom, fewest, sales.most)
  sum = Integer.from_int(need)

  prizes = Prizes.new(game, Entry.new(game, numbers))
  costs = model.costs(game, numbers, sales.most)
  for pennies in [0, need / 2, max(need - 1, 0), need, need + 1] {
    funds = 1_000_000 * (model.takings_in_pennies(game, numbers, sales.most) + pennies)
    chance = Fraction { top: model.ways_above(costs, funds), bottom: model.ways_above(costs, -1) }
    set_aside = Reserve { sum: Integer.from_int(pennies), short_chance: Bounds.exact(chance) }
    for work in [0, 3000, 30_000] {
      var little = Effort.of_words(work, memory: 10_000)
      found = needed(prizes, risk, sales, set_aside, edit little)
      if found is :between(low, high) {
        expect low.compare(sum) <= 0 and sum.compare(high) <= 0
      } else {
        expect found == :exactly(sum, at)
      }

      if not chance.is_at_most(risk) {
        expect found.verdict(set_aside.sum) == :not_enough
      } else if fewest == sales.most {
        expect found.verdict(set_aside.sum) == :enough
      }
    }
  }
}

test "the verdict is open just when the reserve is between the bounds" {
  range = Needed.between(Integer.from_int(5), Integer.from_int(7))
  verdicts = [4, 5, 6, 7].map(reserve => range.verdict(Integer.from_int(reserve)))
  expect verdicts == [:not_enough, :unsettled, :unsettled, :enough]
}

const odd_prizes: List<(Text, Text, Text)> = [
  ("19.99", "3", "0.50"),
  ("20", "2.99", "0.50"),
  ("20", "3.01", "0.50"),
  ("20", "2.63", "0.50"),
  ("20", "3", "0.49"),
  ("19.99", "2.99", "0.49"),
]

// This draw is a tenth of a usual one's size, and gets a fifteenth of the usual effort.
test "a small draw's need is found, whichever of its prizes have odd pennies" {
  set_time_limit(120s)
  (three, two, one) = each(odd_prizes)
  game = game_file.parse("""
    price: 2
    budget: 1
    pool main: pick 4 of 18
    tier Four: 4 main pays 1,000
    tier Three: 3 main pays {three}
    tier Two: 2 main pays {two}
    tier One: 1 main pays {one}
    """)

  prizes = Prizes.new(game, Entry.new(game, [4]))
  (risk, sales) = (Fraction.of_ints(1, 100), Sales { fewest: 1, most: 150 })
  unknown = Reserve { sum: zero, short_chance: Bounds.any_chance() }
  var effort = Effort.new(4)
  expect needed(prizes, risk, sales, unknown, edit effort) is :exactly(_, _)
}

test "the reserve's figures come to an end, whatever the sums and the number of entries" (
  seed: GameSeed,
  extra: u8,
  sums: (Money, Money, Prize),
  risk: RiskLimit,
  ends: (EntryCount, EntryCount),
) {
  var game = Game { ..seed.game(max_balls: 12), price: sums.0 }
  if not game.tiers.is_empty() { game.tiers[0].prize = sums.2 }
  prizes = Prizes.new(game, Entry.new(game, model.held_numbers(game, extra)))
  sales = Sales { fewest: min(ends.0, ends.1), most: max(ends.0, ends.1) }
  var for_chance = Effort.of_words(work: 300_000, memory: 20_000)
  var for_reserve = Effort.of_words(work: 300_000, memory: 20_000)
  sum = Integer.from_int(sums.1.units)
  chance = running_short.chance(prizes, sales.most, sum, edit for_chance)
  _ = report.running_short_chance(chance, sums.1)
  set_aside = Reserve { sum, short_chance: chance.bounds() }
  found = needed(prizes, risk.chance(), sales, set_aside, edit for_reserve)
  _ = report.reserve_needed(found, risk, sales)
}
