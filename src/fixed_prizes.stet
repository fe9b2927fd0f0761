// Gets an entry's fixed prizes ready for totals.stet to count. Both the chance of a shortfall and
// the chance of running short start from these.
part proofs/fixed_prizes

import big { Integer }
import ./budget { EntryCount }
import ./counting { zero }
import ./entry { Outcome }
import ./estimate { Count }
import ./game { Game }
import ./groups { Group }
import ./listing { Fate }
import ./totals { Payout }
import ./ways

// What an entry with these numbers is paid in one draw, in pennies, by the fixed prizes among the
// first `tiers` of the tiers.
pub spec fn paid_in(game: Game, numbers: [List<Bool>], draw: [List<Fate>], tiers: Int) -> Int {
  decreases tiers

  if tiers <= 0 or tiers > game.tiers.size { return 0 }
  earlier = paid_in(game, numbers, draw, tiers - 1)
  :fixed(prize) = game.tiers[tiers - 1].prize else return earlier
  earlier + prize.units * listing.lines_won(game, numbers, draw, Size(tiers - 1))
}

pub spec fn paid_for(game: Game, outcome: Outcome, tiers: Int) -> Int {
  decreases tiers

  if tiers <= 0 or tiers > game.tiers.size { return 0 }
  earlier = paid_for(game, outcome, tiers - 1)
  :fixed(prize) = game.tiers[tiers - 1].prize else return earlier
  earlier + prize.units * outcome.lines.of(Size(tiers - 1))
}

// The fixed prizes that an entry wins in one outcome, in pennies.
pub fn won_in(game: Game, outcome: Outcome) -> Integer {
  claim result.value() == paid_for(game, outcome, game.tiers.size)

  var pennies = zero
  for position, tier in game.tiers {
    if tier.prize is :fixed(prize) {
      pennies = pennies.add(outcome.lines.by_tier[position].mul_int(prize.units))
    }
  }

  pennies
}

spec fn draws_paying(payouts: [Payout], sum: Integer) -> Int {
  payouts.sum(payout => if payout.pennies == sum { payout.draws.value() } else { 0 })
}

pub spec fn pay_alike(a: [Payout], b: [Payout]) -> Bool {
  every sum: Integer { draws_paying(a, sum) == draws_paying(b, sum) }
}

pub spec fn are_rising(payouts: [Payout]) -> Bool {
  every at, payout in payouts {
    every later in at..payouts.size { payout.pennies.value() <= payouts[later].pennies.value() }
  }
}

// Lists each sum of money once, in rising order.
pub fn merged(payouts: [Payout]) -> List<Payout> {
  claim pay_alike(result, payouts) and are_rising(result)

  var draws_by_sum = Map<Integer, Integer>()
  for at, payout in payouts {
    invariant every sum: Integer {
      draws_by_sum.entry_list().sum(item => if item.key == sum { item.value.value() } else { 0 })
        == draws_paying(payouts[..at], sum)
    }

    edit draws = draws_by_sum.get_or_insert(payout.pennies, zero)
    draws = draws.add(payout.draws)
  }

  var sums = draws_by_sum.map((pennies, draws) => Payout { pennies, draws })
  prove pay_alike(sums, payouts)
  sums.sort_with((a, b) => a.pennies.compare(b.pennies) < 0)
  sums
}

// Merged payouts, with the `least` of them taken off each. So the first is 0, as a table of totals
// requires.
pub data Lowered { least: Integer, payouts: List<Payout> }

// Whether they give the same counts as the original payouts, once the limit is lowered too.
pub spec fn Lowered.stands_for(self, original: [Payout]) -> Bool {
  opaque

  ways.all(@payouts) == ways.all(original) and every entries: EntryCount {
    every limit: Count {
      ways.within(@payouts, entries, limit.value - @least.value() * entries)
        == ways.within(original, entries, limit.value)
    }
  }
}

pub fn Lowered.new(original: [Payout]) -> Lowered {
  claim result.stands_for(original) and are_rising(result.payouts)

  payouts = merged(original)
  least = if payouts.is_empty() { zero } else { payouts[0].pennies }
  lowered = Lowered {
    least,
    payouts: payouts.map(payout => Payout { ..payout, pennies: payout.pennies.sub(least) }),
  }

  proof lowered.keeps_ways(original, payouts)
  lowered
}

// The units that are worth trying, largest first. Each is a tenth of the work of the next, or of
// the exact count. One that cuts the limit into fewer than 1,000 parts would save too little.
pub fn coarse_units(payouts: [Payout], limit: Integer) -> List<Integer> {
  var common = zero.magnitude
  for payout in payouts { common = common.gcd(payout.pennies.magnitude) }
  if common.is_zero() { return [] }

  var units = List<Integer>(), unit = common.to_integer().mul_int(10)
  while unit.mul_int(1000).compare(limit) <= 0 {
    units.push(copy unit)
    unit = unit.mul_int(10)
  }

  units.reversed()
}
