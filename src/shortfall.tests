import ./model { GameSeed }

test "the chance of a shortfall is its share of every draw and every set of entries" (
  seed: GameSeed,
  extra: u8,
  more_entries: u8,
) {
  game = seed.game(max_balls: 4)
  held = model.held_numbers(game, extra)
  entries = 1 + Int(more_entries) % 3
  payouts = model.all_payouts(game, held, entries)
  takings = model.takings_in_pennies(game, held, entries)
  short = payouts.count(payout => payout.fixed > takings)

  match risk(game, Entry.new(game, held), entries) {
    :impossible => expect short == 0
    :certain => expect short == payouts.size
    :possible(stakes) => {
      expect 0 < short < payouts.size
      expect stakes.settle(chance => chance.in_lowest_terms())
        == Fraction.of_ints(short, payouts.size).in_lowest_terms()
    }
  }
}
