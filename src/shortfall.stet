// The chance of a shortfall, which is when the fixed prizes alone come to more than the takings.
import big { Integer }
import ./bounds { Bounds }
import ./budget { EntryCount }
import ./counting { zero }
import ./entry { Entry, Outcome }
import ./fraction { Fraction, divided }
import ./game { Game }
import ./shortcut
import ./totals { Payout }

// What one entry pays, and what it may be paid, in pennies. The smallest possible payout has been
// taken off them all, so the first of the payouts is 0. They are in rising order.
pub type Stakes { price: Integer, payouts: List<Payout>, entries: EntryCount }

pub type Risk = impossible | certain | possible(Stakes)

pub fn risk(game: Game, entry: Entry, entries: EntryCount) -> Risk {
  price = entry.lines.mul_int(game.price.units)
  payouts = merged(entry.outcomes.map(outcome => {
    Payout { pennies: fixed_prizes(game, outcome), draws: outcome.draws }
  }))

  least = payouts[0].pennies

  // Any number of entries can hold the same numbers, so they can all win the most or the least.
  if payouts[payouts.size - 1].pennies.compare(price) <= 0 { return :impossible }
  if least.compare(price) > 0 { return :certain }

  :possible(Stakes {
    price: price.sub(least),
    payouts: payouts.map(payout => Payout { ..payout, pennies: payout.pennies.sub(least) }),
    entries,
  })
}

// Lists each sum of money once, in rising order.
fn merged(payouts: [Payout]) -> List<Payout> {
  var draws_by_sum = Map<Integer, Integer>()
  for payout in payouts {
    edit draws = draws_by_sum.get_or_insert(payout.pennies, zero)
    draws = draws.add(payout.draws)
  }

  var sums = draws_by_sum.map((pennies, draws) => Payout { pennies, draws })
  sums.sort_with((a, b) => a.pennies.compare(b.pennies) < 0)
  sums
}

fn fixed_prizes(game: Game, outcome: Outcome) -> Integer {
  var pennies = zero
  for position, tier in game.tiers {
    if tier.prize is :fixed(prize) {
      pennies = pennies.add(outcome.lines.by_tier[position].mul_int(prize.units))
    }
  }

  pennies
}

fn Stakes.takings(self) -> Integer { @price.mul_int(@entries) }

// Returns what `answer` gives for the exact chance of a shortfall, as `bounds.settle` does. It
// tries the cheapest bounds first.
pub fn Stakes.settle<T: Equal + Owned>(self, answer: fn(Fraction) -> T) -> T {
  if shortcut.shortfall_bounds(@payouts, @price, @entries).agreed(answer) is some(agreed) {
    return agreed
  }

  for unit in @coarse_units() {
    if @chance_in_units(unit).agreed(answer) is some(agreed) { return agreed }
  }

  bounds.settle(bits => @chance_with(@payouts, bits), answer)
}

fn Stakes.chance_with(self, payouts: [Payout], bits: Size) -> Bounds {
  totals.chance_within(payouts, @entries, @takings(), bits).complement()
}

// Smaller prizes can only make a shortfall less likely, and larger ones more. Prizes that are
// multiples of a large unit have far fewer totals to count.
fn Stakes.chance_in_units(self, unit: Integer) -> Bounds {
  Bounds {
    low: @chance_with(@payouts_in_units(unit, :floor), bounds.first_bits).low,
    high: @chance_with(@payouts_in_units(unit, :ceiling), bounds.first_bits).high,
  }
}

fn Stakes.payouts_in_units(self, unit: Integer, rounding: Round) -> List<Payout> {
  merged(@payouts.map(payout => {
    Payout { ..payout, pennies: divided(payout.pennies, unit, rounding).mul(unit) }
  }))
}

// The units that are worth trying, largest first. Each is a tenth of the work of the next, or of
// the exact count. One that cuts the takings into fewer than 1,000 parts would save too little.
fn Stakes.coarse_units(self) -> List<Integer> {
  var common = zero.magnitude
  for payout in @payouts { common = common.gcd(payout.pennies.magnitude) }

  var units = List<Integer>(), unit = common.to_integer().mul_int(10)
  while unit.mul_int(1000).compare(@takings()) <= 0 {
    units.push(copy unit)
    unit = unit.mul_int(10)
  }

  units.reversed()
}
