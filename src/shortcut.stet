// Bounds on the chance of a shortfall that are quick to find for any number of entries. They are
// close when a shortfall is all but sure, or when it all but needs one prize above the takings.
part proofs/shortcut

import big { Integer, power }
import ./bounds { Bounds }
import ./counting { one, zero }
import ./effort { Effort }
import ./fraction { Fraction }
import ./ratio { Ratio }
import ./totals { Payout }
import ./ways

// Bounds on the chance that the entries are paid more than `price` each, on average.
pub fn shortfall_bounds(payouts: [Payout], price: Integer, entries: Int) -> Bounds {
  require entries >= 0, not price.negative
  require every payout in payouts { not payout.pennies.negative }
  claim result.hold(ways.chance_within(payouts, entries, price.value() * entries).from_one())

  takings = price.mul_int(entries)
  all_draws = totals.all_draws(payouts)
  affordable = payouts.filter(payout => payout.pennies.compare(takings) <= 0)
  losses = affordable.map(payout => Payout { ..payout, pennies: payout.pennies.sub(price) })
  profits = losses.map(loss => Payout { ..loss, pennies: loss.pennies.neg() })
  bits = bounds.first_bits + takings.magnitude.bit_length()

  prove identical(affordable, up_to(payouts, takings.value()))
  proof losses_and_profits(payouts, losses, profits, price.value(), entries)

  // Either one entry wins more than the takings, or smaller payouts add up to more.
  one_is_affordable = Fraction { top: totals.all_draws(affordable), bottom: all_draws }
  by_one = bounds.power(one_is_affordable, Integer.from_int(entries), bits).complement().high
  by_many = chernoff_bound(profits, all_draws, entries, takings, bits)
  covered = chernoff_bound(losses, all_draws, entries, takings, bits)

  spec within = ways.chance_within(payouts, entries, price.value() * entries)
  prove within == chance_of_zero_or_less(losses, all_draws.value(), entries)
  proof ratio.from_one_reverses_order(within, covered.value())
  proof either_way(
    within,
    one_is_affordable.value().to_the(entries),
    chance_of_zero_or_less(profits, all_draws.value(), entries),
    by_one.value(),
    by_many.value(),
  )
  Bounds { low: covered.complement(), high: by_one.add(by_many) }
}

// Each step adds its pennies, which may be negative, to a running sum, in its part of `all_draws`.
// This is the chance that every entry takes one of the steps, and that they add up to 0 or less.
spec fn chance_of_zero_or_less(steps: [Payout], all_draws: Int, entries: Int) -> Ratio {
  Ratio { top: ways.within(steps, entries, 0), bottom: power(all_draws, entries) }
}

// For any r >= 1, that chance is at most (the sum of chance / r^pennies)^entries. So the search for
// a good r affects only how close the bound is. No step may be larger than `scale`, which keeps the
// first powers small, and the search stops before they can grow far.
fn chernoff_bound(
  steps: [Payout],
  all_draws: Integer,
  entries: Int,
  scale: Integer,
  bits: Size,
) -> Fraction {
  require all_draws.sign() > 0, entries >= 0, not scale.negative
  proved require ways.all(steps) <= all_draws.value()
  claim chance_of_zero_or_less(steps, all_draws.value(), entries).at_most(result.value())

  spec chance = chance_of_zero_or_less(steps, all_draws.value(), entries)
  var best = weighted_sum(steps, all_draws, Fraction.whole(one), bits)
  proof chernoff(steps, all_draws.value(), Ratio { top: 1, bottom: 1 }, best.value(), entries, 0)
  bottom = scale.add(one)
  for doublings in 0..bottom.magnitude.bit_length() + 1 {
    invariant chance.at_most(best.value().to_the(entries))

    r = Fraction { top: bottom.add(one.shl(doublings)), bottom: copy bottom }
    sum = weighted_sum(steps, all_draws, r, bits)
    if best.is_at_most(sum) { break }
    proof chernoff(steps, all_draws.value(), r.value(), sum.value(), entries, 0)
    best = sum
  }

  // No chance is above 1, and a larger base would have a huge power.
  proof ways.within_is_a_share(steps, entries, 0)
  proof powers_grow(ways.all(steps), all_draws.value(), entries)
  if not best.is_at_most(Fraction.whole(one)) { return Fraction.whole(one) }
  bounds.power(best, Integer.from_int(entries), bits).high
}

// An upper bound on the sum of chance / r^pennies.
fn weighted_sum(steps: [Payout], all_draws: Integer, r: Fraction, bits: Size) -> Fraction {
  require all_draws.sign() > 0, r.top.sign() > 0
  claim exact_sum(steps, all_draws.value(), r.value()).at_most(result.value())

  var sum = Fraction.whole(zero)
  for at, step in steps {
    invariant exact_sum(steps[..at], all_draws.value(), r.value()).at_most(sum.value())

    base = if step.pennies.negative { r } else { r.inverse() }
    weight = bounds.power(base, step.pennies.abs(), bits).high
    larger = sum.add(weight.mul(Fraction { top: step.draws, bottom: copy all_draws }))

    proof one_more_step(steps[..at + 1], all_draws.value(), r.value(), sum.value(), weight.value())
    sum = bounds.shortened(larger, bits, :ceiling)
  }

  sum
}

test "the shortcut's bounds hold the exact chance" (
  unpaid: u16,
  prizes: List<(u8, u8)>,
  price: u8,
  more_entries: u8,
) {
  var payouts: List<Payout> = [Payout { pennies: zero, draws: Integer.from_int(Int(unpaid) + 1) }]
  for (pennies, draws) in prizes.first_items(3) {
    payouts.push(Payout { pennies: one.add_int(pennies), draws: one.add_int(draws) })
  }

  entries = 1 + Int(more_entries) % 100
  each_pays = Integer.from_int(Int(price) % 20)
  var effort = Effort.new(60)
  exact = totals.chance_within(payouts, entries, each_pays.mul_int(entries), 4096, edit effort)
    .complement()
  quick = shortfall_bounds(payouts, each_pays, entries)
  expect quick.low.is_at_most(exact.low) and exact.high.is_at_most(quick.high)
}
