import ./entry { Entry }
import ./game { Game, TwoPlaces }
import ./game_file
import ./model
import ./sample { RiskSeed, SearchSeed }

test "the need is the model's when rough bounds are tried first" (seed: SearchSeed) {
  game = Game { ..seed.game.game(max_balls: 5), price: TwoPlaces.units(seed.price) }
  sales = Sales { fewest: 3, most: 3 + Int(seed.more) % 4 }
  check_long_search(game, model.held_numbers(game, seed.extra), seed.risk.fraction(), sales)
}

// These takings are large enough for rounded prizes to be tried too.
test "so it is for prizes of odd pennies" (prizes: [u16; 3], risk: RiskSeed, more: u8) {
  sums = prizes.map(pennies => TwoPlaces.units(pennies))
  game = game_file.parse("""
    price: 100
    budget: 1
    pool main: pick 2 of 6, bonus 1
    tier Top: 2 main shares {sums[0]}
    tier Bonus: 1 main and 1 main bonus pays {sums[1]}
    tier Low: 1 main pays {sums[2]}
    """)

  check_long_search(game, [2], risk.fraction(), Sales { fewest: 3, most: 3 + Int(more) % 4 })
}

// Small games never have a long count, so this starts as if one had been met.
fn check_long_search(game: Game, held: [Int], risk: Fraction, sales: Sales) {
  (pennies, at) = model.largest_need(game, held, risk.top, risk.bottom, sales.fewest, sales.most)
  prizes = Prizes.new(game, Entry.new(game, held))
  var search = Search {
    prizes,
    risk,
    sales,
    peak: Peak { sum: zero, at: sales.fewest },
    long_counts_from: 1,
  }

  var effort = Effort.new(60)
  expect search.run(edit effort) == :exactly(Integer.from_int(pennies), at)
}
