// Bounds on the chance of a shortfall that are quick to find for any number of entries. They are
// close when a shortfall is all but sure, or when it all but needs one prize above the takings.
import big { Integer }
import ./bounds { Bounds }
import ./counting { one, zero }
import ./fraction { Fraction }
import ./totals { Payout }

// With this chance, one entry adds this many pennies to a running sum. They may be negative.
data Step { pennies: Integer, chance: Fraction }

// Bounds on the chance that the entries are paid more than `price` each, on average.
pub fn shortfall_bounds(payouts: [Payout], price: Integer, entries: Int) -> Bounds {
  takings = price.mul_int(entries)
  all_draws = totals.all_draws(payouts)
  affordable = payouts.filter(payout => payout.pennies.compare(takings) <= 0)
  losses = affordable.map(payout => Step {
    pennies: payout.pennies.sub(price),
    chance: Fraction { top: payout.draws, bottom: all_draws },
  })

  profits = losses.map(loss => Step { ..loss, pennies: loss.pennies.neg() })
  bits = bounds.first_bits + takings.magnitude.bit_length()

  // Either one entry wins more than the takings, or smaller payouts add up to more.
  one_is_affordable = Fraction { top: totals.all_draws(affordable), bottom: all_draws }
  by_one = bounds.power(one_is_affordable, Integer.from_int(entries), bits).complement().high
  by_many = chernoff_bound(losses, entries, takings, bits)
  Bounds {
    low: chernoff_bound(profits, entries, takings, bits).complement(),
    high: by_one.add(by_many),
  }
}

// An upper bound on the chance that every entry takes one of these steps, and that they add up to
// 0 or more. For any r >= 1, that's at most (the sum of chance * r^pennies)^entries. So the search
// for a good r affects only how close the bound is. No step may be larger than `scale`, which keeps
// the first powers small, and the search stops before they can grow far.
fn chernoff_bound(steps: [Step], entries: Int, scale: Integer, bits: Size) -> Fraction {
  var best = weighted_sum(steps, Fraction.whole(one), bits)
  bottom = scale.add(one)
  for doublings in 0..=bottom.magnitude.bit_length() {
    sum = weighted_sum(
      steps,
      Fraction { top: bottom.add(one.shl(doublings)), bottom: copy bottom },
      bits,
    )
    if best.is_at_most(sum) { break }
    best = sum
  }

  // No chance is above 1, and a larger base would have a huge power.
  if not best.is_at_most(Fraction.whole(one)) { return Fraction.whole(one) }
  bounds.power(best, Integer.from_int(entries), bits).high
}

// An upper bound on the sum of chance * r^pennies.
fn weighted_sum(steps: [Step], r: Fraction, bits: Size) -> Fraction {
  var sum = Fraction.whole(zero)
  for step in steps {
    base = if step.pennies.negative { r.inverse() } else { r }
    weight = bounds.power(base, step.pennies.abs(), bits).high
    sum = bounds.shortened(sum.add(weight.mul(step.chance)), bits, :ceiling)
  }

  sum
}

test "the shortcut's bounds hold the exact chance" (
  unpaid: u16,
  prizes: List<(u8, u8)>,
  price: u8,
  more_entries: u8,
) {
  var payouts: List<Payout> = [Payout { pennies: zero, draws: Integer.from_int(Int(unpaid) + 1) }]
  for (pennies, draws) in prizes.first_items(3) {
    payouts.push(Payout { pennies: one.add_int(pennies), draws: one.add_int(draws) })
  }

  entries = 1 + Int(more_entries) % 100
  each_pays = Integer.from_int(Int(price) % 20)
  exact = totals.chance_within(payouts, entries, each_pays.mul_int(entries), 4096).complement()
  quick = shortfall_bounds(payouts, each_pays, entries)
  expect quick.low.is_at_most(exact.low) and exact.high.is_at_most(quick.high)
}
