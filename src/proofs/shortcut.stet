// The proof of Chernoff's bound, and of how it applies to a shortfall.
part of shortcut

// r to a power that may be negative. `power` is 1 for a negative exponent.
spec fn raised(r: Ratio, exponent: Int) -> Ratio {
  require r.top > 0, r.bottom > 0
  claim result.top > 0 and result.bottom > 0

  Ratio {
    top: power(r.top, exponent) * power(r.bottom, -exponent),
    bottom: power(r.bottom, exponent) * power(r.top, -exponent),
  }
}

// The sum of chance / r^pennies.
spec fn exact_sum(steps: [Payout], all_draws: Int, r: Ratio) -> Ratio {
  require all_draws > 0, r.top > 0, r.bottom > 0
  claim result.top >= 0 and result.bottom > 0

  step = steps.last() else return Ratio { top: 0, bottom: 1 }
  chance = Ratio { top: step.draws.value(), bottom: all_draws }
  exact_sum(steps[..steps.size - 1], all_draws, r)
    .plus(raised(r, -step.pennies.value()).times(chance))
}

proof fn one_more_step(steps: [Payout], all_draws: Int, r: Ratio, sum: Ratio, weight: Ratio) {
  spec last = steps.size - 1

  require last >= 0, all_draws > 0, r.top > 0, r.bottom > 0, sum.bottom > 0, weight.bottom > 0
  require exact_sum(steps[..last], all_draws, r).at_most(sum)
  require raised(r, -steps[last].pennies.value()).at_most(weight)

  claim exact_sum(steps, all_draws, r)
    .at_most(sum.plus(weight.times(Ratio { top: steps[last].draws.value(), bottom: all_draws })))

  chance = Ratio { top: steps[last].draws.value(), bottom: all_draws }
  exact = raised(r, -steps[last].pennies.value())
  ratio.scaling_keeps_order(exact, weight, chance)
  ratio.sums_keep_order(
    exact_sum(steps[..last], all_draws, r),
    sum,
    exact.times(chance),
    weight.times(chance),
  )
}

// Whether the chance of adding up to the limit or less is at most factor * r^limit.
spec fn is_bounded(
  steps: [Payout],
  all_draws: Int,
  r: Ratio,
  factor: Ratio,
  entries: Int,
  limit: Int,
) -> Bool {
  require r.top > 0, r.bottom > 0

  chance = Ratio { top: ways.within(steps, entries, limit), bottom: power(all_draws, entries) }
  chance.at_most(factor.times(raised(r, limit)))
}

proof fn chernoff(
  steps: [Payout],
  all_draws: Int,
  r: Ratio,
  base: Ratio,
  entries: Int,
  limit: Int,
) {
  require all_draws > 0, r.top >= r.bottom > 0, base.bottom > 0, entries >= 0
  require exact_sum(steps, all_draws, r).at_most(base)
  decreases entries
  claim is_bounded(steps, all_draws, r, base.to_the(entries), entries, limit)

  if entries == 0 {
    powers_grow(r.bottom, r.top, limit)
  } else {
    others = base.to_the(entries - 1)
    prove every step in steps {
      is_bounded(steps, all_draws, r, others, entries - 1, limit - step.pennies.value())
    } by {
      chernoff(steps, all_draws, r, base, entries - 1, limit - step.pennies.value())
    }

    first_steps_are_bounded(steps, steps, all_draws, r, others, entries - 1, limit)

    factor = others.times(raised(r, limit))
    chance = Ratio { top: ways.within(steps, entries, limit), bottom: power(all_draws, entries) }
    sum = exact_sum(steps, all_draws, r)
    ratio.scaling_keeps_order(sum, base, factor)
    ratio.order_is_transitive(chance, sum.times(factor), base.times(factor))
    prove base.times(factor) == base.to_the(entries).times(raised(r, limit))
  }
}

// The chance that one entry takes one of `first`, and the others keep the sum within the limit.
spec fn chance_after(
  first: [Payout],
  steps: [Payout],
  all_draws: Int,
  others: Int,
  limit: Int,
) -> Ratio {
  Ratio {
    top: first.sum(
      step => step.draws.value() * ways.within(steps, others, limit - step.pennies.value())
    ),
    bottom: all_draws * power(all_draws, others),
  }
}

proof fn first_steps_are_bounded(
  first: [Payout],
  steps: [Payout],
  all_draws: Int,
  r: Ratio,
  factor: Ratio,
  others: Int,
  limit: Int,
) {
  require all_draws > 0, r.top > 0, r.bottom > 0, factor.top >= 0, factor.bottom > 0
  require every step in first {
    is_bounded(steps, all_draws, r, factor, others, limit - step.pennies.value())
  }

  decreases first.size
  claim chance_after(first, steps, all_draws, others, limit)
    .at_most(exact_sum(first, all_draws, r).times(factor.times(raised(r, limit))))

  if first.last() is some(step) {
    earlier = first[..first.size - 1]
    pennies = step.pennies.value()
    first_steps_are_bounded(earlier, steps, all_draws, r, factor, others, limit)

    rest = Ratio {
      top: ways.within(steps, others, limit - pennies),
      bottom: power(all_draws, others),
    }

    exponents_add(r, limit, -pennies)
    regroup(rest, factor, raised(r, limit - pennies), raised(r, limit), raised(r, -pennies))
    add_one_term(
      chance_after(earlier, steps, all_draws, others, limit).top,
      rest,
      Ratio { top: step.draws.value(), bottom: all_draws },
      exact_sum(earlier, all_draws, r),
      raised(r, -pennies),
      factor.times(raised(r, limit)),
    )
  }
}

proof fn regroup(small: Ratio, factor: Ratio, whole: Ratio, a: Ratio, b: Ratio) {
  require small.bottom > 0,
    factor.top >= 0,
    factor.bottom > 0,
    whole.bottom > 0,
    a.bottom > 0,
    b.bottom > 0
  require small.at_most(factor.times(whole)), whole.at_most(a.times(b))
  claim small.at_most(b.times(factor.times(a)))

  ratio.scaling_keeps_order(whole, a.times(b), factor)
}

proof fn add_one_term(
  so_far: Int,
  rest: Ratio,
  chance: Ratio,
  sum: Ratio,
  weight: Ratio,
  factor: Ratio,
) {
  spec bottom = chance.bottom * rest.bottom

  require rest.bottom > 0,
    chance.top >= 0,
    chance.bottom > 0,
    sum.bottom > 0,
    weight.bottom > 0,
    factor.bottom > 0
  require Ratio { top: so_far, bottom }.at_most(sum.times(factor))
  require rest.at_most(weight.times(factor))

  claim Ratio { top: so_far + chance.top * rest.top, bottom }.at_most(
    sum.plus(weight.times(chance)).times(factor)
  )

  earlier = Ratio { top: so_far, bottom }
  whole = Ratio { top: so_far + chance.top * rest.top, bottom }
  term = weight.times(chance).times(factor)
  factor_out(sum, weight.times(chance), factor)
  ratio.scaling_keeps_order(rest, weight.times(factor), chance)
  ratio.sums_keep_order(earlier, sum.times(factor), rest.times(chance), term)
  ratio.order_is_transitive(whole, earlier.plus(rest.times(chance)), sum.times(factor).plus(term))
}

proof fn factor_out(a: Ratio, b: Ratio, factor: Ratio) {
  claim a.times(factor).plus(b.times(factor)).at_most(a.plus(b).times(factor))
}

proof fn exponents_add(r: Ratio, m: Int, n: Int) {
  require r.top > 0, r.bottom > 0
  claim raised(r, m + n).at_most(raised(r, m).times(raised(r, n)))

  signed_exponents_add(r.top, m, n)
  signed_exponents_add(r.bottom, m, n)
}

proof fn signed_exponents_add(base: Int, m: Int, n: Int) {
  claim power(base, m + n) * power(base, -m) * power(base, -n)
    == power(base, -(m + n)) * power(base, m) * power(base, n)

  three_exponents_add(base, m + n, -m, -n)
  three_exponents_add(base, -(m + n), m, n)
}

proof fn three_exponents_add(base: Int, a: Int, b: Int, c: Int) {
  claim power(base, a) * power(base, b) * power(base, c)
    == power(base, max(a, 0) + max(b, 0) + max(c, 0))
}

proof fn powers_grow(smaller: Int, larger: Int, exponent: Int) {
  require 0 <= smaller <= larger
  claim 0 <= power(smaller, exponent) <= power(larger, exponent)
}

spec fn up_to(payouts: [Payout], most: Int) -> [Payout] {
  payouts.filter(payout => payout.pennies.value() <= most)
}

// A payout that's above the limit by itself has no part in the ways to stay within it.
proof fn large_payouts_are_ignored(payouts: [Payout], most: Int, entries: Int, limit: Int) {
  require ways.are_prizes(payouts), limit <= most
  decreases entries
  claim ways.within(payouts, entries, limit) == ways.within(up_to(payouts, most), entries, limit)

  if entries > 0 {
    small = up_to(payouts, most)
    prove every payout in payouts {
      ways.within(payouts, entries - 1, limit - payout.pennies.value())
        == if payout.pennies.value() <= most {
          ways.within(small, entries - 1, limit - payout.pennies.value())
        } else {
          0
        }
    } by {
      left = limit - payout.pennies.value()
      large_payouts_are_ignored(payouts, most, entries - 1, left)
      if left < 0 { ways.no_total_is_negative(payouts, entries - 1, left) }
    }
  }
}

// Whether `b` has the same draws as `a`, and what's left of the price after each of its payouts.
spec fn are_profits(b: [Payout], a: [Payout], price: Int) -> Bool {
  a.size == b.size and every at, payout in a {
    b[at].draws.value() == payout.draws.value()
      and b[at].pennies.value() == price - payout.pennies.value()
  }
}

// If the payouts go over their limit, the profits stay within theirs.
proof fn one_limit_holds(
  payouts: [Payout],
  profits: [Payout],
  price: Int,
  entries: Int,
  limit: Int,
) {
  require are_profits(profits, payouts, price), entries >= 0
  decreases entries
  claim power(ways.all(payouts), entries) - ways.within(payouts, entries, limit)
    <= ways.within(profits, entries, price * entries - limit)

  if entries > 0 {
    others = entries - 1
    all = power(ways.all(payouts), others)
    left = price * entries - limit
    prove every at, payout in payouts {
      all - ways.within(payouts, others, limit - payout.pennies.value())
        <= ways.within(profits, others, left - profits[at].pennies.value())
    } by {
      one_limit_holds(payouts, profits, price, others, limit - payout.pennies.value())
    }

    ways.weighted_order(
      payouts,
      payout => all - ways.within(payouts, others, limit - payout.pennies.value()),
      profits,
      profit => ways.within(profits, others, left - profit.pennies.value()),
    )
  }
}

proof fn losses_and_profits(
  payouts: [Payout],
  losses: [Payout],
  profits: [Payout],
  price: Int,
  entries: Int,
) {
  spec takings = price * entries
  spec affordable = up_to(payouts, takings)

  require ways.are_prizes(payouts), entries >= 0, are_profits(profits, affordable, price)
  require ways.pay_more(losses, affordable, -price), ways.pay_more(affordable, losses, price)

  claim ways.all(losses) == ways.all(profits) == ways.all(affordable)
  claim ways.all(affordable) <= ways.all(payouts)
  claim ways.within(payouts, entries, takings) == ways.within(losses, entries, 0)
  claim power(ways.all(affordable), entries) - ways.within(payouts, entries, takings)
    <= ways.within(profits, entries, 0)

  large_payouts_are_ignored(payouts, takings, entries, takings)
  ways.larger_payouts_fit_less(losses, affordable, -price, entries, takings)
  one_limit_holds(affordable, profits, price, entries, takings)
}

proof fn either_way(
  within: Ratio,
  affordable: Ratio,
  no_profit: Ratio,
  by_one: Ratio,
  by_many: Ratio,
) {
  require within.bottom > 0,
    within.bottom == affordable.bottom == no_profit.bottom,
    by_one.bottom > 0,
    by_many.bottom > 0
  require affordable.top - within.top <= no_profit.top
  require affordable.from_one().at_most(by_one), no_profit.at_most(by_many)
  claim within.from_one().at_most(by_one.plus(by_many))

  both = affordable.from_one().plus(no_profit)
  ratio.sums_keep_order(affordable.from_one(), by_one, no_profit, by_many)
  ratio.order_is_transitive(within.from_one(), both, by_one.plus(by_many))
}
