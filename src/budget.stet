// The expected payout for a number of random entries, and whether it's within the budget.
//
// Whatever balls are drawn, a random entry has the same chances, and entries are independent of
// each other. So the chance that nobody wins a tier is one entry's chance of that, to the power of
// the number of entries.
import big { Integer }
import ./bounds { Bounds }
import ./counting { zero }
import ./entry { Entry }
import ./fraction { Fraction }
import ./game { Amount, Game, Money }

pub type EntryCount = Int where it >= 1

// What a tier is expected to cost: `sum`, unless every entry misses it, which each does with the
// chance `miss`. A fixed tier's `sum` is already an average, so its `miss` is 0.
pub data Cost { sum: Fraction, miss: Fraction }

pub data Forecast { entries: EntryCount, takings: Fraction, budget: Fraction, costs: List<Cost> }

pub fn Forecast.new(game: Game, entry: Entry, entries: EntryCount) -> Forecast {
  takings = exactly(game.price).mul(Fraction.whole(entry.lines.mul_int(entries)))
  costs = List.filled_by(game.tiers.size, tier => match game.tiers[tier].prize {
    :fixed(prize) => Cost {
      sum: exactly(prize).mul(expected_winners(entry, entries, tier)),
      miss: Fraction.whole(zero),
    }
    :shared(prize) => Cost {
      sum: worth(prize, takings),
      miss: entry.per_draw(entry.draws_winning(tier)).complement(),
    }
  })

  Forecast { entries, takings, budget: worth(game.budget, takings), costs }
}

// The average number of lines that win a tier, among all the entries.
pub fn expected_winners(entry: Entry, entries: EntryCount, tier: Size) -> Fraction {
  entry.per_draw(entry.lines_winning(tier).mul_int(entries))
}

fn exactly(money: Money) -> Fraction { Fraction.of_ints(money.units, 100) }

fn worth(amount: Amount, takings: Fraction) -> Fraction {
  match amount {
    :money(money) => exactly(money)
    :of_takings(percent) => takings.mul(Fraction.of_ints(percent.units, 100 * 10_000))
  }
}

// Bounds on the expected payout of these tiers together.
pub fn expected_payout(costs: [Cost], entries: EntryCount, bits: Size) -> Bounds {
  var total = Bounds.exact(Fraction.whole(zero))
  for cost in costs {
    nobody_wins = bounds.power(cost.miss, Integer.from_int(entries), bits)
    total = total.add(nobody_wins.complement().times(cost.sum))
  }

  total
}

pub fn Forecast.payout(self, bits: Size) -> Bounds { expected_payout(@costs, @entries, bits) }

pub fn Forecast.is_within_budget(self) -> Bool {
  var bits: Size = bounds.first_bits
  loop {
    payout = @payout(bits)
    if payout.high.is_at_most(@budget) { return true }
    if not payout.low.is_at_most(@budget) { return false }
    bits *= 2
  }
}
