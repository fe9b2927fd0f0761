// The chance that many independent payouts add up to no more than a limit.
//
// Let one entry be paid k in w(k) ways, and let N entries be paid a total of t in a(t) ways. Then
// a(t) is a coefficient of the polynomial (w(0) + w(1) x + w(2) x^2 + ...)^N, and differentiating
// that gives J. C. P. Miller's recurrence:
//
//     a(0) = w(0)^N
//     t * w(0) * a(t) = the sum, over each k > 0, of (N * k - (t - k)) * w(k) * a(t - k)
//
// So the work grows with the number of different totals up to the limit, and not with the number
// of ways to reach them.
part proofs/totals

import big { Integer }
import ./bounds { Bounds }
import ./counting { zero }
import ./effort { Effort }
import ./estimate { Count, Estimate }
import ./miller
import ./ways

// One entry is paid this many pennies in this many of the possible draws.
pub data Payout { pennies: Integer, draws: Integer } where draws.sign() > 0

// A term of the recurrence, which is waiting until the count reaches its total.
type Term { total: Integer, ways: Estimate }

// A payout's terms, in order of their totals.
type Waiting { payout: Payout, terms: Deque<Term> }

// The ways to stay within each limit that's above the last of the row before, and up to `last`.
type Row { last: Integer, ways: Estimate }

// The ways for so many entries to stay within each limit from `first` on, as far as they've been
// counted. `all` is the ways for them to be paid at all.
pub type Table {
  pub readonly payouts: List<Payout>,
  pub readonly entries: Int,
  first: Integer,
  rows: List<Row>,
  all: Estimate,
}
  claim @all.value() == big.power(ways.all(@payouts), @entries)
  claim @entries >= 0 and ways.are_prizes(@payouts)
  claim are_counted(@rows, @payouts, @entries, @first.value())

// The limits to count for. The count also stops once the ways that are left are `negligible`.
pub data Reach { first: Integer, last: Integer, negligible: Estimate? = none }

// If the effort runs out first, the bounds are just 0 and 1.
pub fn chance_within(
  payouts: [Payout],
  entries: Int,
  limit: Integer,
  bits: Size,
  edit effort: Effort,
) -> Bounds {
  claim result.hold(ways.chance_within(payouts, entries, limit.value()))

  table = Table.new(payouts, entries, Reach { first: limit, last: limit }, bits, edit effort)
  proof ways.within_is_a_share(payouts, entries, limit.value())
  table.within(limit).share_of(table.all)
}

// If the effort runs out, the table ends early.
pub fn Table.new(
  payouts: [Payout],
  entries: Int,
  reach: Reach,
  bits: Size,
  edit effort: Effort,
) -> Table {
  require payouts.size > 0, payouts[0].pennies.is_zero()
  require every at in 1..payouts.size { payouts[at].pennies.sign() > 0 }
  require entries >= 0, not reach.first.negative, not reach.last.negative
  claim result.payouts == payouts and result.entries == entries

  limit = reach.last
  spec run = Run { payouts, entries, limit: limit.value() }
  all = Estimate.power(all_draws(payouts), entries, bits)
  plenty = reach.negligible.map(rest => all.sub(rest))
  unpaid_draws = payouts[0].draws
  var queues = payouts[1..].map(payout => Waiting { payout, terms: Deque() })
  var total = zero, reached = Estimate.power(unpaid_draws, entries, bits), within = reached
  var rows = List<Row>()
  proof first_total(run, queues)
  loop {
    invariant reached.value() == run.ways_to(total.value())

    // `within` adds up the ways to every total so far, so it's what the next row holds.
    invariant within.value() == ways.within(payouts, entries, total.value())

    // The queues hold all that the smaller totals add to the larger ones.
    invariant run.are_queued(queues, total.value(), total.value() - 1)
    invariant rows.is_empty() or reach.first.value() < total.value()

    spec before = queues
    add_terms(edit queues, total, reached, entries, limit)
    proof after_adding(run, before, queues, total.value())

    effort.spend(handled: payouts.size, kept: queues.sum(queue => queue.terms.size), bits: bits)
    if effort.is_spent() { break }
    if plenty is some(enough) and enough.is_surely_at_most(within) {
      row = Row { last: copy total, ways: within }
      proof one_more_row(run, rows, reach.first.value(), total.value(), row)
      rows.push(row)
      break
    }

    next = next_total(queues) else {
      proof totals_are_skipped(run, queues, total.value(), limit.value() + 1)
      row = Row { last: limit, ways: within }
      proof one_more_row(run, rows, reach.first.value(), total.value(), row)
      rows.push(row)
      break
    }

    spec waiting = queues
    terms = take_terms(edit queues, next)
    proof after_taking(run, waiting, queues, total.value(), next.value())
    proof ways.within_adds_up(payouts, entries, next.value())
    if next.compare(reach.first) > 0 {
      effort.keep(bits)
      row = Row { last: next.sub_int(1), ways: within }
      proof one_more_row(run, rows, reach.first.value(), total.value(), row)
      rows.push(row)
    }

    total = next
    divisor = total.mul(unpaid_draws)
    proof division_is_exact(terms.value(), divisor.value(), run.ways_to(total.value()))
    reached = terms.divided_by(divisor).shortened(bits)
    within = within.add(reached)
  }

  Table { payouts, entries, first: reach.first, rows, all }
}

// A limit that's outside the table gets the wider bounds that its nearest row gives.
pub fn Table.within(self, limit: Integer) -> Estimate {
  spec exact = ways.within(@payouts, @entries, limit.value())
  claim result.value() == exact

  at = @rows.partition_point(row => row.last.compare(limit) < 0)
  proof @rows_hold(at, limit.value())
  if limit.compare(zero) < 0 { return Estimate.exact(zero) }
  if at < @rows.size and limit.compare(@first) >= 0 { return @rows[at].ways }

  least = if at > 0 { @rows[at - 1].ways } else { Estimate.exact(zero) }
  most = if at < @rows.size { @rows[at].ways } else { @all }
  Estimate.between(least, most, proof_only(Count { value: exact }))
}

pub fn all_draws(payouts: [Payout]) -> Integer {
  claim result.value() == ways.all(payouts)

  var draws = zero
  for payout in payouts { draws = draws.add(payout.draws) }
  draws
}

// Queues what a(earlier), which is `reached`, adds to each total that's one payout larger.
fn add_terms(
  edit queues: [Waiting],
  earlier: Integer,
  reached: Estimate,
  entries: Int,
  limit: Integer,
) {
  claim every at, queue in queues {
    has_added((old queues)[at], queue, earlier.value(), reached.value(), entries, limit.value())
  }

  for edit queue in queues { queue.add_term(earlier, reached, entries, limit) }
}

fn Waiting.add_term(edit self, earlier: Integer, reached: Estimate, entries: Int, limit: Integer) {
  claim has_added(old self, self, earlier.value(), reached.value(), entries, limit.value())

  total = earlier.add(@payout.pennies)
  if total.compare(limit) > 0 or reached.is_surely_zero() { return }
  factor = @payout.pennies.mul_int(entries).sub(earlier).mul(@payout.draws)
  @terms.push_back(Term { total, ways: reached.times(factor) })
}

fn next_total(queues: [Waiting]) -> Integer? {
  claim if result is some(total) {
    (every queue in queues { queue.waits_for(total.value()) })
      and queues.any(queue => queue.is_due(total.value()))
  } else {
    every queue in queues { queue.terms.items().is_empty() }
  }

  var least: Integer? = none
  for queue in queues {
    term = queue.terms.first() else continue
    if least is some(total) and total.compare(term.total) <= 0 { continue }
    least = term.total
  }

  least
}

// Removes the terms for this total, and returns their sum.
fn take_terms(edit queues: [Waiting], total: Integer) -> Estimate {
  claim result.value() == (old queues).sum(queue => queue.due(total.value()))
  claim every at, queue in queues { has_taken((old queues)[at], queue, total.value()) }

  var sum = Estimate.exact(zero)
  for at, edit queue in queues {
    invariant sum.value() == (old queues)[..at].sum(earlier => earlier.due(total.value()))
    invariant every later in at..queues.size { identical(queues[later], (old queues)[later]) }

    if queue.terms.first() is some(term) and term.total.compare(total) == 0 {
      sum = sum.add(term.ways)
      _ = queue.terms.pop_front()
    }
  }

  sum
}
