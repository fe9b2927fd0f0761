import ./counting { zero }
import ./fraction { Fraction }
import ./game_file
import ./model { GameSeed }
import ./report

fn exact_chance(stakes: Stakes) -> Fraction? {
  var effort = Effort.new(60)
  :possible(close) =
    stakes.narrow(edit effort, known => known.high.is_at_most(known.low)) else return none
  close.agreed(end => end.in_lowest_terms())
}

test "the chance of a shortfall is its share of every draw and every set of entries" (
  seed: GameSeed,
  extra: u8,
  more_entries: u8,
) {
  game = seed.game(max_balls: 4)
  held = model.held_numbers(game, extra)
  entries = 1 + Int(more_entries) % 3
  payouts = model.all_payouts(game, held, entries)
  takings = model.takings_in_pennies(game, held, entries)
  short = payouts.count(payout => payout.fixed > takings)

  entry = Entry.new(game, held)
  var effort = Effort.new(60)
  match chance(game, entry, entries, edit effort) {
    :impossible => expect short == 0
    :certain => expect short == payouts.size
    :possible(_) => {
      expect 0 < short < payouts.size
      stakes = Stakes.new(game, entry, entries)
      expect exact_chance(stakes) == Fraction.of_ints(short, payouts.size).in_lowest_terms()
    }
  }
}

test "bounds from rounded prizes hold the exact chance" (
  prizes: List<(u8, u8)>,
  price: u8,
  more_entries: u8,
  unit: u8,
) {
  var payouts: List<Payout> = [Payout { pennies: zero, draws: Integer.from_int(100) }]
  for (pennies, draws) in prizes.first_items(3) {
    payouts.push(Payout { pennies: Integer.from_int(pennies), draws: zero.add_int(Int(draws) + 1) })
  }

  entries = 1 + Int(more_entries) % 20
  stakes = Stakes { price: Integer.from_int(price), payouts: fixed_prizes.merged(payouts), entries }
  var effort = Effort.new(60)
  exact = stakes.chance_with(stakes.payouts, 4096, edit effort)
  rough = stakes.chance_in_units(Integer.from_int(Int(unit) + 1), edit effort)
  expect rough.low.is_at_most(exact.low) and exact.high.is_at_most(rough.high)
}

// The proofs don't say that an answer is ever found. These takings are large enough for the rounded
// prizes to be tried first, and odd enough that they sometimes don't settle it.
test "the chance is found for prizes of odd pennies" (
  prizes: [u16; 3],
  extra: u16,
  more_entries: u8,
) {
  entries = 2 + Int(more_entries) % 4
  price = 5000 + Int(extra) % 20_000
  paid: List<Int> = [0, 1 + Int(prizes[0]), price + Int(prizes[1]), 2 * price + Int(prizes[2])]

  var all_totals: List<Int> = [0]
  for _ in 0..entries {
    all_totals = all_totals.flat_map(total => paid.map(next => total + next))
  }

  short = all_totals.count(total => total > price * entries)

  payouts =
    paid.map(pennies => Payout { pennies: Integer.from_int(pennies), draws: zero.add_int(1) })
  stakes = Stakes.of_payouts(payouts, Integer.from_int(price), entries)
  expect exact_chance(stakes) == Fraction.of_ints(short, all_totals.size).in_lowest_terms()
}

test "the chance of a shortfall comes to an end, whatever the prizes and the number of entries" (
  seed: GameSeed,
  extra: u8,
  entries: EntryCount,
) {
  game = seed.game(max_balls: 12)
  entry = Entry.new(game, model.held_numbers(game, extra))
  var effort = Effort.of_words(work: 20_000, memory: 20_000)
  _ = report.shortfall_chance(chance(game, entry, entries, edit effort))
}

// Eleven entries win more than they paid just when most of them win, which is half the time.
test "a chance is given as a range when the work or the memory runs out" {
  game = game_file.parse("price: 1\nbudget: 1\npool main: pick 1 of 2\ntier Win: 1 main pays 2")
  entry = Entry.new(game, [1])
  (work, memory) = each((1, 10_000), (10_000, 1))
  var little = Effort.of_words(work, memory), enough = Effort.of_words(10_000, 10_000)
  expect report.shortfall_chance(chance(game, entry, 11, edit little))
    .ends_with(": between 0% and 100% (a higher --effort may narrow that).\n")
  expect report.shortfall_chance(chance(game, entry, 11, edit enough))
    .ends_with(": 50% (1 in 2).\n")
}
