import ./model { GameSeed }

test "the chance of a shortfall is its share of every draw and every set of entries" (
  seed: GameSeed,
  extra: u8,
  more_entries: u8,
) {
  game = seed.game(max_balls: 4)
  held = model.held_numbers(game, extra)
  entries = 1 + Int(more_entries) % 3
  payouts = model.all_payouts(game, held, entries)
  takings = model.takings_in_pennies(game, held, entries)
  short = payouts.count(payout => payout.fixed > takings)

  match risk(game, Entry.new(game, held), entries) {
    :impossible => expect short == 0
    :certain => expect short == payouts.size
    :possible(stakes) => {
      expect 0 < short < payouts.size
      expect stakes.settle(close => close.agreed(chance => chance.in_lowest_terms()))
        == Fraction.of_ints(short, payouts.size).in_lowest_terms()
    }
  }
}

test "bounds from rounded prizes hold the exact chance" (
  prizes: List<(u8, u8)>,
  price: u8,
  more_entries: u8,
  unit: u8,
) {
  var payouts: List<Payout> = [Payout { pennies: zero, draws: Integer.from_int(100) }]
  for (pennies, draws) in prizes.first_items(3) {
    payouts.push(Payout { pennies: Integer.from_int(pennies), draws: zero.add_int(Int(draws) + 1) })
  }

  entries = 1 + Int(more_entries) % 20
  stakes = Stakes { price: Integer.from_int(price), payouts: merged(payouts), entries }
  exact = stakes.chance_with(stakes.payouts, 4096)
  rough = stakes.chance_in_units(Integer.from_int(Int(unit) + 1))
  expect rough.low.is_at_most(exact.low) and exact.high.is_at_most(rough.high)
}
