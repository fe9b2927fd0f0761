// The ways in which independent entries can be paid, as claims speak of them. None of this runs.
import big { power }
import ./ratio { Ratio }
import ./totals { Payout }

pub spec fn all(payouts: [Payout]) -> Int {
  claim result >= 0 and (result > 0) == (payouts.size > 0)

  payouts.sum(payout => payout.draws.value())
}

// The ways for so many entries to be paid no more than a limit in all. Each of the first entry's
// payouts leaves the others a smaller limit.
pub spec fn within(payouts: [Payout], entries: Int, limit: Int) -> Int {
  decreases entries

  if entries <= 0 {
    return if limit >= 0 { 1 } else { 0 }
  }

  payouts.sum(payout => {
    payout.draws.value() * within(payouts, entries - 1, limit - payout.pennies.value())
  })
}

pub spec fn chance_within(payouts: [Payout], entries: Int, limit: Int) -> Ratio {
  Ratio { top: within(payouts, entries, limit), bottom: power(all(payouts), entries) }
}

// The same for a total that's met exactly.
pub spec fn exactly(payouts: [Payout], entries: Int, total: Int) -> Int {
  decreases entries

  if entries <= 0 {
    return if total == 0 { 1 } else { 0 }
  }

  payouts.sum(payout => {
    payout.draws.value() * exactly(payouts, entries - 1, total - payout.pennies.value())
  })
}

pub proof fn within_adds_up(payouts: [Payout], entries: Int, limit: Int) {
  decreases entries
  claim within(payouts, entries, limit)
    == within(payouts, entries, limit - 1) + exactly(payouts, entries, limit)

  if entries > 0 {
    prove every payout in payouts {
      within(payouts, entries - 1, limit - payout.pennies.value())
        == within(payouts, entries - 1, limit - 1 - payout.pennies.value())
          + exactly(payouts, entries - 1, limit - payout.pennies.value())
    } by {
      within_adds_up(payouts, entries - 1, limit - payout.pennies.value())
    }
  }
}

pub proof fn within_is_a_share(payouts: [Payout], entries: Int, limit: Int) {
  decreases entries
  claim 0 <= within(payouts, entries, limit) <= power(all(payouts), entries)

  if entries > 0 {
    prove every payout in payouts {
      0
        <= within(payouts, entries - 1, limit - payout.pennies.value())
        <= power(all(payouts), entries - 1)
    } by {
      within_is_a_share(payouts, entries - 1, limit - payout.pennies.value())
    }

    weighted_order(
      payouts,
      _ => 0,
      payouts,
      payout => within(payouts, entries - 1, limit - payout.pennies.value()),
    )
    most = power(all(payouts), entries - 1)
    weighted_order(
      payouts,
      payout => within(payouts, entries - 1, limit - payout.pennies.value()),
      payouts,
      _ => most,
    )
  }
}

pub proof fn weighted_order(a: [Payout], f: fn(Payout) -> Int, b: [Payout], g: fn(Payout) -> Int) {
  require a.size == b.size
  require every at, payout in a {
    payout.draws.value() == b[at].draws.value() and f(payout) <= g(b[at])
  }

  decreases a.size
  claim a.sum(payout => payout.draws.value() * f(payout))
    <= b.sum(payout => payout.draws.value() * g(payout))

  if a.size > 0 { weighted_order(a[..a.size - 1], f, b[..a.size - 1], g) }
}

pub proof fn weighted_constant(payouts: [Payout], value: Int) {
  claim payouts.sum(payout => payout.draws.value() * value) == all(payouts) * value
}

pub spec fn are_prizes(payouts: [Payout]) -> Bool {
  every payout in payouts { payout.pennies.value() >= 0 }
}

pub proof fn no_total_is_negative(payouts: [Payout], entries: Int, total: Int) {
  require are_prizes(payouts), total < 0
  decreases entries
  claim within(payouts, entries, total) == 0

  if entries > 0 {
    prove every payout in payouts {
      within(payouts, entries - 1, total - payout.pennies.value()) == 0
    } by {
      no_total_is_negative(payouts, entries - 1, total - payout.pennies.value())
    }
  }
}

// Whether `larger` has the same draws as `smaller`, and pays at least `extra` more in each of them.
pub spec fn pay_more(larger: [Payout], smaller: [Payout], extra: Int) -> Bool {
  larger.size == smaller.size and every at, payout in larger {
    payout.draws.value() == smaller[at].draws.value()
      and payout.pennies.value() >= smaller[at].pennies.value() + extra
  }
}

pub proof fn larger_payouts_fit_less(
  larger: [Payout],
  smaller: [Payout],
  extra: Int,
  entries: Int,
  limit: Int,
) {
  require pay_more(larger, smaller, extra), entries >= 0
  claim within(larger, entries, limit + extra * entries) <= within(smaller, entries, limit)

  less_room_fits_less(larger, smaller, extra, entries, limit + extra * entries, limit)
}

proof fn less_room_fits_less(
  larger: [Payout],
  smaller: [Payout],
  extra: Int,
  entries: Int,
  tight: Int,
  loose: Int,
) {
  require pay_more(larger, smaller, extra), entries >= 0, tight <= loose + extra * entries
  decreases entries
  claim within(larger, entries, tight) <= within(smaller, entries, loose)

  if entries > 0 {
    others = entries - 1
    prove every at, payout in larger {
      within(larger, others, tight - payout.pennies.value())
        <= within(smaller, others, loose - smaller[at].pennies.value())
    } by {
      less_room_fits_less(
        larger,
        smaller,
        extra,
        others,
        tight - payout.pennies.value(),
        loose - smaller[at].pennies.value(),
      )
    }
  }
}

pub proof fn same_draws(a: [Payout], b: [Payout]) {
  require a.size == b.size, every at, payout in a { payout.draws.value() == b[at].draws.value() }
  decreases a.size
  claim all(a) == all(b)

  if a.size > 0 { same_draws(a[..a.size - 1], b[..a.size - 1]) }
}

pub proof fn more_room_fits_more(payouts: [Payout], entries: Int, tight: Int, loose: Int) {
  require entries >= 0
  claim if tight <= loose {
    within(payouts, entries, tight) <= within(payouts, entries, loose)
  }

  if tight <= loose {
    less_room_fits_less(payouts, payouts, 0, entries, tight, loose)
  }
}
