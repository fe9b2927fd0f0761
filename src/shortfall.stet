// The chance of a shortfall, which is when the fixed prizes alone come to more than the takings.
part proofs/shortfall

import big { Integer, power }
import ./bounds { Bounds }
import ./budget { EntryCount }
import ./chances { Chance }
import ./effort { Effort }
import ./entry { Entry, Outcome }
import ./figures { RoundedChance }
import ./fixed_prizes { Lowered, are_rising, paid_for, paid_in }
import ./fraction { divided }
import ./game { Game }
import ./listing { Numbers }
import ./ratio { Ratio }
import ./shortcut
import ./totals { Payout }
import ./ways

pub spec fn paid_in_each_draw(game: Game, numbers: [List<Bool>]) -> [Int] {
  listing.draws(game.pools).map(draw => paid_in(game, numbers, draw, game.tiers.size))
}

// The ways to give each of the entries one of these sums, with no more than the limit in all.
pub spec fn ways_within(paid: [Int], entries: Int, limit: Int) -> Int {
  decreases entries

  if entries <= 0 {
    return if limit >= 0 { 1 } else { 0 }
  }

  paid.sum(pennies => ways_within(paid, entries - 1, limit - pennies))
}

// The chance of a shortfall, for so many independent entries like one that holds these numbers.
pub spec fn chance_of(game: Game, numbers: [List<Bool>], entries: Int) -> Ratio {
  paid = paid_in_each_draw(game, numbers)
  takings = budget.takings_of(game, numbers, entries).top
  Ratio { top: ways_within(paid, entries, takings), bottom: power(paid.size, entries) }.from_one()
}

pub fn chance(game: Game, entry: Entry, entries: EntryCount, edit effort: Effort) -> Chance {
  claim every numbers: Numbers {
    if entry.counts(game, numbers.by_pool) {
      is_right(result, chance_of(game, numbers.by_pool, entries))
    }
  }

  // A range is never given while there's effort left to narrow it.
  claim if result is :possible(known) and RoundedChance.of(known) is :range(_) { effort.is_spent() }

  Stakes.new(game, entry, entries).narrow(edit effort, figures.give_one_figure)
}

// A shortfall is called impossible or certain only if it's exactly so, and possible only if not.
pub spec fn is_right(found: Chance, exact: Ratio) -> Bool {
  found.allows(exact) and (found is :possible(_)) == (0 < exact.top < exact.bottom)
}

// What one entry pays, and what it may be paid, in pennies. The smallest possible payout has been
// taken off them all, so the first of the payouts is 0.
type Stakes { price: Integer, payouts: List<Payout>, entries: EntryCount }
  claim are_rising(@payouts)

spec fn Stakes.chance(self) -> Ratio { shortfall_with(@payouts, @entries, @price.value()) }

spec fn shortfall_with(payouts: [Payout], entries: Int, price: Int) -> Ratio {
  ways.chance_within(payouts, entries, price * entries).from_one()
}

fn Stakes.new(game: Game, entry: Entry, entries: EntryCount) -> Stakes {
  claim every numbers: Numbers {
    if entry.counts(game, numbers.by_pool) {
      result.chance() == chance_of(game, numbers.by_pool, entries)
    }
  }

  price = entry.lines.mul_int(game.price.units)
  payouts = entry.outcomes.map(outcome => {
    Payout { pennies: fixed_prizes.won_in(game, outcome), draws: outcome.draws }
  })

  prove every numbers: Numbers {
    if entry.counts(game, numbers.by_pool) {
      shortfall_with(payouts, entries, price.value()) == chance_of(game, numbers.by_pool, entries)
    }
  } by {
    chance_matches_listing(entry, game, numbers.by_pool, payouts, entries)
  }

  Stakes.of_payouts(payouts, price, entries)
}

fn Stakes.of_payouts(unsorted: [Payout], price: Integer, entries: EntryCount) -> Stakes {
  claim result.chance() == shortfall_with(unsorted, entries, price.value())

  lowered = Lowered.new(unsorted)
  Stakes { price: price.sub(lowered.least), payouts: lowered.payouts, entries }
}

fn Stakes.takings(self) -> Integer { @price.mul_int(@entries) }

// Narrows the bounds on the chance until they're close enough, or the effort is spent.
fn Stakes.narrow(self, edit effort: Effort, is_close_enough: fn(Bounds) -> Bool) -> Chance {
  claim is_right(result, @chance())

  // Any number of entries can hold the same numbers, so they can all win the most or the least.
  (least, most) = (@payouts[0].pennies, @payouts[@payouts.size - 1].pennies)
  proof extremes_decide(@payouts, @entries, @price.value())
  if most.compare(@price) <= 0 { return :impossible }
  if least.compare(@price) > 0 { return :certain }

  quick = shortcut.shortfall_bounds(@payouts, @price, @entries)
  units = fixed_prizes.coarse_units(@payouts, @takings())
  known = chances.narrow(quick, units, edit effort, is_close_enough, (pass, edit left) => {
    match pass {
      :rounded(unit) => @chance_in_units(unit, edit left)
      :exact(bits) => @chance_with(@payouts, bits, edit left)
    }
  })

  :possible(known)
}

fn Stakes.chance_with(self, payouts: [Payout], bits: Size, edit effort: Effort) -> Bounds {
  claim result.hold(shortfall_with(payouts, @entries, @price.value()))

  totals.chance_within(payouts, @entries, @takings(), bits, edit effort).complement()
}

// Smaller prizes can only make a shortfall less likely, and larger ones more.
fn Stakes.chance_in_units(self, unit: Integer, edit effort: Effort) -> Bounds {
  claim result.hold(@chance())

  low = @chance_with_rounded(unit, :floor, edit effort).low
  high = @chance_with_rounded(unit, :ceiling, edit effort).high
  Bounds { low, high }
}

fn Stakes.chance_with_rounded(self, unit: Integer, rounding: Round, edit effort: Effort) -> Bounds {
  claim if rounding == :floor { result.low.value().at_most(@chance()) }
  claim if rounding == :ceiling { @chance().at_most(result.high.value()) }
  claim @chance().bottom > 0

  rounded = @payouts.map(payout => {
    Payout { ..payout, pennies: divided(payout.pennies, unit, rounding).mul(unit) }
  })

  payouts = fixed_prizes.merged(rounded)
  chance = @chance_with(payouts, bounds.first_bits, edit effort)

  spec takings = @price.value() * @entries
  proof {
    fixed_prizes.merging_keeps_ways(payouts, rounded, @entries, takings)
    ways.same_draws(rounded, @payouts)
    if rounding == :floor {
      ways.larger_payouts_fit_less(@payouts, rounded, 0, @entries, takings)
    } else if rounding == :ceiling {
      ways.larger_payouts_fit_less(rounded, @payouts, 0, @entries, takings)
    }
  }

  chance
}
