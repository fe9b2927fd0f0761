import ./counting { zero }
import ./fraction { Fraction }
import ./model { GameSeed }

fn exact_chance(stakes: Stakes) -> Fraction? {
  var effort = Effort.new(60)
  close = stakes.narrow(edit effort, known => known.high.is_at_most(known.low))
  close.agreed(chance => chance.in_lowest_terms())
}

test "the chance of a shortfall is its share of every draw and every set of entries" (
  seed: GameSeed,
  extra: u8,
  more_entries: u8,
) {
  game = seed.game(max_balls: 4)
  held = model.held_numbers(game, extra)
  entries = 1 + Int(more_entries) % 3
  payouts = model.all_payouts(game, held, entries)
  takings = model.takings_in_pennies(game, held, entries)
  short = payouts.count(payout => payout.fixed > takings)

  match risk(game, Entry.new(game, held), entries) {
    :impossible => expect short == 0
    :certain => expect short == payouts.size
    :possible(stakes) => {
      expect 0 < short < payouts.size
      expect exact_chance(stakes) == Fraction.of_ints(short, payouts.size).in_lowest_terms()
    }
  }
}

test "bounds from rounded prizes hold the exact chance" (
  prizes: List<(u8, u8)>,
  price: u8,
  more_entries: u8,
  unit: u8,
) {
  var payouts: List<Payout> = [Payout { pennies: zero, draws: Integer.from_int(100) }]
  for (pennies, draws) in prizes.first_items(3) {
    payouts.push(Payout { pennies: Integer.from_int(pennies), draws: zero.add_int(Int(draws) + 1) })
  }

  entries = 1 + Int(more_entries) % 20
  stakes = Stakes { price: Integer.from_int(price), payouts: fixed_prizes.merged(payouts), entries }
  var effort = Effort.new(60)
  exact = stakes.chance_with(stakes.payouts, 4096, edit effort)
  rough = stakes.chance_in_units(Integer.from_int(Int(unit) + 1), edit effort)
  expect rough.low.is_at_most(exact.low) and exact.high.is_at_most(rough.high)
}

// The proofs don't say that an answer is ever found. These takings are large enough for the rounded
// prizes to be tried first, and odd enough that they sometimes don't settle it.
test "the chance is found for prizes of odd pennies" (
  prizes: [u16; 3],
  extra: u16,
  more_entries: u8,
) {
  entries = 2 + Int(more_entries) % 4
  price = 5000 + Int(extra) % 20_000
  paid: List<Int> = [0, 1 + Int(prizes[0]), price + Int(prizes[1]), 2 * price + Int(prizes[2])]

  var all_totals: List<Int> = [0]
  for _ in 0..entries {
    all_totals = all_totals.flat_map(total => paid.map(next => total + next))
  }

  short = all_totals.count(total => total > price * entries)

  payouts =
    paid.map(pennies => Payout { pennies: Integer.from_int(pennies), draws: zero.add_int(1) })
  :possible(stakes) = risk_of(payouts, Integer.from_int(price), entries) else panic("it's possible")
  expect exact_chance(stakes) == Fraction.of_ints(short, all_totals.size).in_lowest_terms()
}
