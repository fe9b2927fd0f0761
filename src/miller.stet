// The proof of J. C. P. Miller's recurrence, which totals.stet describes. None of this runs.
import ./totals { Payout }
import ./ways { exactly }

// What one payout adds to the recurrence for this total.
pub spec fn term(payouts: [Payout], entries: Int, payout: Payout, total: Int) -> Int {
  earlier = total - payout.pennies.value()
  exactly(payouts, entries, earlier)
    * ((payout.pennies.value() * entries - earlier) * payout.draws.value())
}

pub spec fn terms(some_payouts: [Payout], payouts: [Payout], entries: Int, total: Int) -> Int {
  some_payouts.sum(payout => term(payouts, entries, payout, total))
}

pub proof fn recurrence(payouts: [Payout], entries: Int, total: Int) {
  require entries >= 0, payouts.size > 0, payouts[0].pennies.value() == 0
  claim total * payouts[0].draws.value() * exactly(payouts, entries, total)
    == terms(payouts[1..], payouts, entries, total)

  terms_in_two_parts(payouts, payouts, entries, total)
  entries_are_paid_alike(payouts, entries + 1, total)
}

// The ways to reach a total with one more entry, which is paid one of `first`.
spec fn ways_after(first: [Payout], payouts: [Payout], entries: Int, total: Int) -> Int {
  first.sum(
    payout => payout.draws.value() * exactly(payouts, entries, total - payout.pennies.value())
  )
}

// What that entry is paid, added up over those ways.
spec fn paid_first(first: [Payout], payouts: [Payout], entries: Int, total: Int) -> Int {
  first.sum(payout => {
    payout.pennies.value() * payout.draws.value()
      * exactly(payouts, entries, total - payout.pennies.value())
  })
}

// What the entry after it is paid, if that's one of `second`, with so many more entries to follow.
spec fn paid_second(
  first: [Payout],
  second: [Payout],
  payouts: [Payout],
  entries: Int,
  total: Int,
) -> Int {
  first.sum(
    payout => payout.draws.value()
      * paid_first(second, payouts, entries, total - payout.pennies.value())
  )
}

proof fn terms_in_two_parts(first: [Payout], payouts: [Payout], entries: Int, total: Int) {
  decreases first.size
  claim terms(first, payouts, entries, total)
    == (entries + 1) * paid_first(first, payouts, entries, total)
      - total * ways_after(first, payouts, entries, total)

  if first.size > 0 {
    terms_in_two_parts(first[..first.size - 1], payouts, entries, total)
  }
}

// Over all the ways to reach a total, every entry is paid as much as the first.
proof fn entries_are_paid_alike(payouts: [Payout], entries: Int, total: Int) {
  require entries >= 0
  decreases entries
  claim total * exactly(payouts, entries, total)
    == entries * paid_first(payouts, payouts, entries - 1, total)

  if entries > 0 {
    others = entries - 1
    prove every payout in payouts {
      are_paid_alike(payouts, others, total - payout.pennies.value())
    } by {
      entries_are_paid_alike(payouts, others, total - payout.pennies.value())
    }

    first_and_others(payouts, payouts, others, total)
    if others > 0 { second_is_like_first(payouts, payouts, others - 1, total) }
  }
}

spec fn are_paid_alike(payouts: [Payout], entries: Int, total: Int) -> Bool {
  total * exactly(payouts, entries, total)
    == entries * paid_first(payouts, payouts, entries - 1, total)
}

proof fn first_and_others(first: [Payout], payouts: [Payout], others: Int, total: Int) {
  require every payout in first {
    are_paid_alike(payouts, others, total - payout.pennies.value())
  }

  decreases first.size
  claim total * ways_after(first, payouts, others, total)
    == paid_first(first, payouts, others, total)
      + others * paid_second(first, payouts, payouts, others - 1, total)

  if first.last() is some(payout) {
    first_and_others(first[..first.size - 1], payouts, others, total)
  }
}

proof fn second_is_like_first(second: [Payout], payouts: [Payout], entries: Int, total: Int) {
  require entries >= 0
  decreases second.size
  claim paid_second(payouts, second, payouts, entries, total)
    == paid_first(second, payouts, entries + 1, total)

  if second.last() is some(payout) {
    second_is_like_first(second[..second.size - 1], payouts, entries, total)
    one_more_second(payouts, second[..second.size - 1], payout, payouts, entries, total)
    prove second == second[..second.size - 1] + [payout]
  }
}

proof fn one_more_second(
  first: [Payout],
  second: [Payout],
  payout: Payout,
  payouts: [Payout],
  entries: Int,
  total: Int,
) {
  spec pennies = payout.pennies.value()

  decreases first.size

  claim paid_second(first, second + [payout], payouts, entries, total)
    == paid_second(first, second, payouts, entries, total)
      + pennies * payout.draws.value() * ways_after(first, payouts, entries, total - pennies)

  if first.size > 0 {
    one_more_second(first[..first.size - 1], second, payout, payouts, entries, total)
  }
}
