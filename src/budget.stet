// The expected payout for a number of random entries, and whether it's within the budget.
//
// Whatever balls are drawn, a random entry has the same chances, and entries are independent of
// each other. So the chance that nobody wins a tier is one entry's chance of that, to the power of
// the number of entries.
import big { Integer }
import ./bounds { Bounds }
import ./counting { zero }
import ./entry { Entry }
import ./fraction { Fraction }
import ./game { Amount, Game, Money }
import ./ratio { Ratio }

pub type EntryCount = Int where it >= 1

// What a tier is expected to cost: `sum`, unless every entry misses it, which each does with the
// chance `miss`. A fixed tier's `sum` is already an average, so its `miss` is 0.
pub data Cost { sum: Fraction, miss: Fraction } where not sum.top.negative, not miss.top.negative

pub data Forecast { entries: EntryCount, takings: Fraction, budget: Fraction, costs: List<Cost> }

pub fn Forecast.new(game: Game, entry: Entry, entries: EntryCount) -> Forecast {
  takings = exactly(game.price).mul(Fraction.whole(entry.lines.mul_int(entries)))
  costs = List.filled_by(game.tiers.size, tier => match game.tiers[tier].prize {
    :fixed(prize) => Cost {
      sum: exactly(prize).mul(expected_winners(entry, entries, tier)),
      miss: Fraction.whole(zero),
    }
    :shared(prize) => Cost {
      sum: worth(prize, takings),
      miss: entry.per_draw(entry.draws_winning(tier)).complement(),
    }
  })

  Forecast { entries, takings, budget: worth(game.budget, takings), costs }
}

// The average number of lines that win a tier, among all the entries.
pub fn expected_winners(entry: Entry, entries: EntryCount, tier: Size) -> Fraction {
  entry.per_draw(entry.lines_winning(tier).mul_int(entries))
}

fn exactly(money: Money) -> Fraction { Fraction.of_ints(money.units, 100) }

fn worth(amount: Amount, takings: Fraction) -> Fraction {
  match amount {
    :money(money) => exactly(money)
    :of_takings(percent) => takings.mul(Fraction.of_ints(percent.units, 100 * 10_000))
  }
}

// The expected payout of these tiers together, with no rounding.
pub spec fn exact_payout(costs: [Cost], entries: Int) -> Ratio {
  last = costs.last() else return Ratio { top: 0, bottom: 1 }
  somebody_wins = last.miss.value().to_the(entries).from_one()
  exact_payout(costs[..costs.size - 1], entries).plus(somebody_wins.times(last.sum.value()))
}

pub fn expected_payout(costs: [Cost], entries: EntryCount, bits: Size) -> Bounds {
  claim result.hold(exact_payout(costs, entries))

  var total = Bounds.exact(Fraction.whole(zero))
  for at, cost in costs {
    invariant total.hold(exact_payout(costs[..at], entries))

    somebody_wins = bounds.power(cost.miss, Integer.from_int(entries), bits).complement()
    payout = somebody_wins.times(cost.sum)

    spec chance = cost.miss.value().to_the(entries).from_one()
    spec exact = chance.times(cost.sum.value())
    spec earlier = exact_payout(costs[..at], entries)
    prove somebody_wins.hold(chance)
    proof ratio.scaling_keeps_order(somebody_wins.low.value(), chance, cost.sum.value())
    proof ratio.sums_keep_order(total.low.value(), earlier, payout.low.value(), exact)
    proof ratio.sums_keep_order(earlier, total.high.value(), exact, payout.high.value())
    total = total.add(payout)
  }

  total
}

pub fn Forecast.payout(self, bits: Size) -> Bounds { expected_payout(@costs, @entries, bits) }

pub fn Forecast.is_within_budget(self) -> Bool {
  spec exact = exact_payout(@costs, @entries)
  claim result == exact.at_most(@budget.value())

  var bits: Size = bounds.first_bits
  loop {
    payout = @payout(bits)

    // If the upper bound is within the budget, so is the exact payout.
    proof ratio.order_is_transitive(exact, payout.high.value(), @budget.value())

    // If the exact payout is within the budget, so is the lower bound.
    proof ratio.order_is_transitive(payout.low.value(), exact, @budget.value())
    if payout.high.is_at_most(@budget) { return true }
    if not payout.low.is_at_most(@budget) { return false }
    bits *= 2
  }
}
