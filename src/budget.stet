// The expected payout for a number of random entries, and whether it's within the budget.
//
// Whatever balls are drawn, a random entry has the same chances, and entries are independent of
// each other. So the chance that nobody wins a tier is one entry's chance of that, to the power of
// the number of entries.
import big { Integer }
import ./bounds { Bounds }
import ./counting { zero }
import ./entry { Entry }
import ./fraction { Fraction }
import ./game { Amount, Game, Money, Prize }
import ./listing { Numbers }
import ./ratio { Ratio }

pub type EntryCount = Int where it >= 1

// What a tier is expected to cost: `sum`, unless every entry misses it, which each does with the
// chance `miss`. A fixed tier's `sum` is already an average, so its `miss` is 0.
pub data Cost { sum: Fraction, miss: Fraction } where not sum.top.negative, not miss.top.negative

pub spec fn Cost.value(self, entries: Int) -> Ratio {
  somebody_wins = @miss.value().to_the(entries).from_one()
  somebody_wins.times(@sum.value())
}

pub data Forecast { entries: EntryCount, takings: Fraction, budget: Fraction, costs: List<Cost> }

// What the rules say that the takings, the budget and the payouts come to, for so many entries like
// one that holds these numbers.
pub spec fn takings_of(game: Game, numbers: [List<Bool>], entries: Int) -> Ratio {
  Ratio { top: game.price.units * listing.lines(numbers, game.pools).size * entries, bottom: 100 }
}

pub spec fn value_of(amount: Amount, takings: Ratio) -> Ratio {
  match amount {
    :money(money) => Ratio { top: money.units, bottom: 100 }
    :of_takings(percent) => takings.times(Ratio { top: percent.units, bottom: 1_000_000 })
  }
}

pub spec fn payout_of(game: Game, numbers: [List<Bool>], entries: Int, tier: Size) -> Ratio {
  require tier < game.tiers.size

  draws = listing.draws(game.pools).size
  match game.tiers[tier].prize {
    :fixed(prize) => Ratio {
      top: prize.units * entries * listing.winners(game, numbers, tier),
      bottom: 100 * draws,
    }
    :shared(prize) => {
      one_wins = Ratio { top: listing.draws_with_winner(game, numbers, tier), bottom: draws }
      nobody_wins = one_wins.from_one().to_the(entries)
      nobody_wins.from_one().times(value_of(prize, takings_of(game, numbers, entries)))
    }
  }
}

// What the odds call a cash prize is worth something, and any other prize is worth nothing, however
// many lines are sold.
pub proof fn only_cash_is_worth_something(prize: Prize, price: Money, lines: Int) {
  spec takings = Ratio { top: price.units * lines, bottom: 100 }

  require lines >= 1

  claim (not listing.is_cashless(prize, price)) == match prize {
    :fixed(sum) => sum.units > 0
    :shared(sum) => value_of(sum, takings).top > 0
  }
}

// The same for the first `tiers` of the tiers together.
pub spec fn total_payout_of(game: Game, numbers: [List<Bool>], entries: Int, tiers: Int) -> Ratio {
  require tiers <= game.tiers.size
  decreases tiers

  if tiers <= 0 { return Ratio { top: 0, bottom: 1 } }
  total_payout_of(game, numbers, entries, tiers - 1)
    .plus(payout_of(game, numbers, entries, Size(tiers - 1)))
}

// Whether the forecast has those figures. `is_within_budget` compares the last two.
pub spec fn Forecast.is_for(self, game: Game, numbers: [List<Bool>]) -> Bool {
  takings = takings_of(game, numbers, @entries)
  @takings.value() == takings
    and @costs.size == game.tiers.size
    and every tier, cost in @costs {
      cost.value(@entries) == payout_of(game, numbers, @entries, tier)
    }
    and exact_payout(@costs, @entries) == total_payout_of(game, numbers, @entries, game.tiers.size)
    and @budget.value() == value_of(game.budget, takings)
}

pub fn Forecast.new(game: Game, entry: Entry, entries: EntryCount) -> Forecast {
  claim result.entries == entries
  claim every numbers: Numbers {
    if entry.counts(game, numbers.by_pool) { result.is_for(game, numbers.by_pool) }
  } by {
    if entry.counts(game, numbers.by_pool) {
      costs_add_up(result.costs, game, numbers.by_pool, entries, game.tiers.size)
    }
  }

  takings = exactly(game.price).mul(Fraction.whole(entry.lines.mul_int(entries)))
  costs = List.filled_by(game.tiers.size, tier => cost_of(game, entry, entries, takings, tier))
  Forecast { entries, takings, budget: worth(game.budget, takings), costs }
}

fn cost_of(game: Game, entry: Entry, entries: EntryCount, takings: Fraction, tier: Size) -> Cost {
  require tier < game.tiers.size
  claim every numbers: Numbers {
    if entry.counts(game, numbers.by_pool)
        and takings.value() == takings_of(game, numbers.by_pool, entries) {
      result.value(entries) == payout_of(game, numbers.by_pool, entries, tier)
    }
  } by {
    ratio.powers_of_zero_and_one(entries)
  }

  match game.tiers[tier].prize {
    :fixed(prize) => Cost {
      sum: exactly(prize).mul(expected_winners(entry, entries, tier)),
      miss: Fraction.whole(zero),
    }
    :shared(prize) => Cost {
      sum: worth(prize, takings),
      miss: entry.per_draw(entry.draws_winning(tier)).complement(),
    }
  }
}

proof fn costs_add_up(costs: [Cost], game: Game, numbers: [List<Bool>], entries: Int, tiers: Int) {
  require 0 <= tiers <= costs.size, costs.size == game.tiers.size
  require every tier, cost in costs {
    cost.value(entries) == payout_of(game, numbers, entries, tier)
  }

  decreases tiers
  claim exact_payout(costs[..tiers], entries) == total_payout_of(game, numbers, entries, tiers)

  if tiers > 0 { costs_add_up(costs, game, numbers, entries, tiers - 1) }
}

// The average number of lines that win a tier, among all the entries.
pub fn expected_winners(entry: Entry, entries: EntryCount, tier: Size) -> Fraction {
  entry.per_draw(entry.lines_winning(tier).mul_int(entries))
}

fn exactly(money: Money) -> Fraction { Fraction.of_ints(money.units, 100) }

fn worth(amount: Amount, takings: Fraction) -> Fraction {
  claim result.value() == value_of(amount, takings.value())

  match amount {
    :money(money) => exactly(money)
    :of_takings(percent) => takings.mul(Fraction.of_ints(percent.units, 100 * 10_000))
  }
}

// The expected payout of these tiers together, with no rounding.
pub spec fn exact_payout(costs: [Cost], entries: Int) -> Ratio {
  last = costs.last() else return Ratio { top: 0, bottom: 1 }
  exact_payout(costs[..costs.size - 1], entries).plus(last.value(entries))
}

pub fn expected_payout(costs: [Cost], entries: EntryCount, bits: Size) -> Bounds {
  claim result.hold(exact_payout(costs, entries))

  var total = Bounds.exact(Fraction.whole(zero))
  for at, cost in costs {
    invariant total.hold(exact_payout(costs[..at], entries))

    somebody_wins = bounds.power(cost.miss, Integer.from_int(entries), bits).complement()
    payout = somebody_wins.times(cost.sum)

    spec chance = cost.miss.value().to_the(entries).from_one()
    spec exact = chance.times(cost.sum.value())
    spec earlier = exact_payout(costs[..at], entries)
    prove somebody_wins.hold(chance)
    proof ratio.sums_keep_order(total.low.value(), earlier, payout.low.value(), exact)
    proof ratio.sums_keep_order(earlier, total.high.value(), exact, payout.high.value())
    total = total.add(payout)
  }

  total
}

pub fn Forecast.payout(self, bits: Size) -> Bounds { expected_payout(@costs, @entries, bits) }

pub fn Forecast.is_within_budget(self) -> Bool {
  spec exact = exact_payout(@costs, @entries)
  claim result == exact.at_most(@budget.value())

  var bits: Size = bounds.first_bits
  loop {
    payout = @payout(bits)

    // If the upper bound is within the budget, so is the exact payout.
    proof ratio.order_is_transitive(exact, payout.high.value(), @budget.value())

    // If the exact payout is within the budget, so is the lower bound.
    proof ratio.order_is_transitive(payout.low.value(), exact, @budget.value())
    if payout.high.is_at_most(@budget) { return true }
    if not payout.low.is_at_most(@budget) { return false }
    bits *= 2
  }
}
