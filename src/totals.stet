// The chance that many independent payouts add up to no more than a limit.
//
// Let one entry be paid k in w(k) ways, and let N entries be paid a total of t in a(t) ways. Then
// a(t) is a coefficient of the polynomial (w(0) + w(1) x + w(2) x^2 + ...)^N, and differentiating
// that gives J. C. P. Miller's recurrence:
//
//     a(0) = w(0)^N
//     t * w(0) * a(t) = the sum, over each k > 0, of (N * k - (t - k)) * w(k) * a(t - k)
//
// So the work grows with the number of different totals up to the limit, and not with the number
// of ways to reach them.
import big { Integer }
import ./bounds { Bounds }
import ./counting { zero }
import ./estimate { Estimate }

// One entry is paid this many pennies in this many of the possible draws.
pub data Payout { pennies: Integer, draws: Integer } where draws.sign() > 0

// A term of the recurrence, which is waiting until the count reaches its total.
type Term { total: Integer, ways: Estimate }

// A payout's terms, in order of their totals.
type Waiting { payout: Payout, terms: Deque<Term> }

// The first of the payouts has to be of 0 pennies, and the others of more. `limit` is at least 0.
pub fn chance_within(payouts: [Payout], entries: Int, limit: Integer, bits: Size) -> Bounds {
  unpaid_draws = payouts[0].draws
  var queues = payouts[1..].map(payout => Waiting { payout, terms: Deque() })
  var total = zero, ways = Estimate.power(unpaid_draws, entries, bits), within = ways
  loop {
    for edit queue in queues { queue.add_term(total, ways, entries, limit) }
    total = next_total(queues) else break
    ways = take_terms(edit queues, total).divided_by(total.mul(unpaid_draws)).shortened(bits)
    within = within.add(ways)
  }

  within.share_of(Estimate.power(all_draws(payouts), entries, bits))
}

pub fn all_draws(payouts: [Payout]) -> Integer {
  var draws = zero
  for payout in payouts { draws = draws.add(payout.draws) }
  draws
}

// Queues what a(earlier), which is `ways`, adds to the total that's one payout larger.
fn Waiting.add_term(edit self, earlier: Integer, ways: Estimate, entries: Int, limit: Integer) {
  total = earlier.add(@payout.pennies)
  if total.compare(limit) > 0 or ways.is_surely_zero() { return }
  factor = @payout.pennies.mul_int(entries).sub(earlier).mul(@payout.draws)
  @terms.push_back(Term { total, ways: ways.times(factor) })
}

fn next_total(queues: [Waiting]) -> Integer? {
  var least: Integer? = none
  for queue in queues {
    term = queue.terms.first() else continue
    if least is some(total) and total.compare(term.total) <= 0 { continue }
    least = term.total
  }

  least
}

// Removes the terms for this total, and returns their sum.
fn take_terms(edit queues: [Waiting], total: Integer) -> Estimate {
  var sum = Estimate.exact(zero)
  for edit queue in queues {
    if queue.terms.first() is some(term) and term.total == total {
      sum = sum.add(term.ways)
      _ = queue.terms.pop_front()
    }
  }

  sum
}
