// The chance of a shortfall, which is when the fixed prizes alone come to more than the takings.
import big { Integer }
import ./bounds
import ./budget { EntryCount }
import ./counting { zero }
import ./entry { Entry, Outcome }
import ./fraction { Fraction }
import ./game { Game }
import ./shortcut
import ./totals { Payout }

// What one entry pays, and what it may be paid, in pennies. The smallest possible payout has been
// taken off them all, so the first of the payouts is 0. They are in rising order.
pub type Stakes { price: Integer, payouts: List<Payout>, entries: EntryCount }

pub type Risk = impossible | certain | possible(Stakes)

pub fn risk(game: Game, entry: Entry, entries: EntryCount) -> Risk {
  price = entry.lines.mul_int(game.price.units)
  payouts = fixed_payouts(game, entry)
  least = payouts[0].pennies

  // Any number of entries can hold the same numbers, so they can all win the most or the least.
  if payouts[payouts.size - 1].pennies.compare(price) <= 0 { return :impossible }
  if least.compare(price) > 0 { return :certain }

  :possible(Stakes {
    price: price.sub(least),
    payouts: payouts.map(payout => Payout { ..payout, pennies: payout.pennies.sub(least) }),
    entries,
  })
}

// Each sum that an entry can win in fixed prizes, in rising order.
fn fixed_payouts(game: Game, entry: Entry) -> List<Payout> {
  var draws_by_sum = Map<Integer, Integer>()
  for outcome in entry.outcomes {
    edit draws = draws_by_sum.get_or_insert(fixed_prizes(game, outcome), zero)
    draws = draws.add(outcome.draws)
  }

  var payouts = draws_by_sum.map((pennies, draws) => Payout { pennies, draws })
  payouts.sort_with((a, b) => a.pennies.compare(b.pennies) < 0)
  payouts
}

fn fixed_prizes(game: Game, outcome: Outcome) -> Integer {
  var pennies = zero
  for position, tier in game.tiers {
    if tier.prize is :fixed(prize) {
      pennies = pennies.add(outcome.lines.by_tier[position].mul_int(prize.units))
    }
  }

  pennies
}

fn Stakes.takings(self) -> Integer { @price.mul_int(@entries) }

// Returns what `answer` gives for the exact chance of a shortfall, as `bounds.settle` does.
pub fn Stakes.settle<T: Equal + Owned>(self, answer: fn(Fraction) -> T) -> T {
  quick = shortcut.shortfall_bounds(@payouts, @price, @entries)
  for_low = answer(quick.low)
  if for_low == answer(quick.high) { return for_low }

  bounds.settle(
    bits => totals.chance_within(@payouts, @entries, @takings(), bits).complement(),
    answer,
  )
}
