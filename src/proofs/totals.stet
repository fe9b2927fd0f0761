// Why the queues hold every term of the recurrence that isn't 0, and no total is missed.
part of totals

// The arguments of one call of `Table.new`.
spec data Run { payouts: List<Payout>, entries: Int, limit: Int }

spec fn Run.is_valid(self) -> Bool {
  @entries >= 0
    and @payouts.size > 0
    and @payouts[0].pennies.value() == 0
    and every at in 1..@payouts.size { @payouts[at].pennies.value() > 0 }
}

spec fn Run.ways_to(self, total: Int) -> Int { ways.exactly(@payouts, @entries, total) }

spec fn Run.term(self, payout: Payout, total: Int) -> Int {
  miller.term(@payouts, @entries, payout, total)
}

// Whether a payout adds nothing to the totals from `from` to just below `to`.
spec fn Run.is_silent(self, payout: Payout, from: Int, to: Int) -> Bool {
  every total in from..to { @term(payout, total) == 0 }
}

// Whether these are a payout's terms for the totals above `after` and up to `last`, in order. Terms
// that are 0 may be left out.
spec fn Run.lists(self, payout: Payout, terms: [Term], after: Int, last: Int) -> Bool {
  first = terms.first() else return @is_silent(payout, after + 1, last + 1)
  total = first.total.value()
  after < total <= last
    and @is_silent(payout, after + 1, total)
    and first.ways.value() == @term(payout, total)
    and @lists(payout, terms[1..], total, last)
}

// Whether the queue has what the totals up to `known` add to those above `total`.
spec fn Run.is_queued(self, queue: Waiting, total: Int, known: Int) -> Bool {
  @lists(
    queue.payout,
    queue.terms.items(),
    total,
    min(@limit, known + queue.payout.pennies.value()),
  )
}

spec fn Run.are_queued(self, queues: [Waiting], total: Int, known: Int) -> Bool {
  queues.size == @payouts.size - 1 and every at, queue in queues {
    identical(queue.payout, @payouts[at + 1]) and @is_queued(queue, total, known)
  }
}

// The least of a row's limits.
spec fn start_of(rows: [Row], at: Int, first: Int) -> Int {
  if 0 < at <= rows.size { rows[at - 1].last.value() + 1 } else { first }
}

// Whether each row has the ways to stay within both the least and the last of its limits.
spec fn are_counted(rows: [Row], payouts: [Payout], entries: Int, first: Int) -> Bool {
  every at, row in rows {
    ways.within(payouts, entries, row.last.value())
      == row.ways.value()
      <= ways.within(payouts, entries, start_of(rows, at, first))
  }
}

// No total after `total` and up to the row's last can be reached.
proof fn one_more_row(run: Run, rows: [Row], first: Int, total: Int, row: Row) {
  require run.entries >= 0, are_counted(rows, run.payouts, run.entries, first)
  require total <= start_of(rows, rows.size, first)
  require row.ways.value() == ways.within(run.payouts, run.entries, total)
  require row.ways.value() == ways.within(run.payouts, run.entries, row.last.value())
  claim are_counted(rows + [row], run.payouts, run.entries, first)

  ways.more_room_fits_more(run.payouts, run.entries, total, start_of(rows, rows.size, first))
}

proof fn Table.rows_hold(self, at: Int, limit: Int) {
  spec exact = ways.within(@payouts, @entries, limit)

  require 0 <= at <= @rows.size
  require at == 0 or @rows[at - 1].last.value() < limit
  require at == @rows.size or limit <= @rows[at].last.value()

  claim 0 <= exact <= @all.value() and (limit >= 0 or exact == 0)
  claim if at > 0 { @rows[at - 1].ways.value() <= exact }
  claim if at < @rows.size { exact <= @rows[at].ways.value() }
  claim if at < @rows.size and limit >= @first.value() { exact == @rows[at].ways.value() }

  ways.within_is_a_share(@payouts, @entries, limit)
  if limit < 0 { ways.no_total_is_negative(@payouts, @entries, limit) }
  if at > 0 {
    ways.more_room_fits_more(@payouts, @entries, @rows[at - 1].last.value(), limit)
  }

  if at < @rows.size {
    ways.more_room_fits_more(@payouts, @entries, limit, @rows[at].last.value())
    ways.more_room_fits_more(@payouts, @entries, start_of(@rows, at, @first.value()), limit)
  }
}

spec fn has_added(
  before: Waiting,
  after: Waiting,
  earlier: Int,
  reached: Int,
  entries: Int,
  limit: Int,
) -> Bool {
  (terms, longer) = (before.terms.items(), after.terms.items())
  pennies = before.payout.pennies.value()
  total = earlier + pennies
  if not identical(after.payout, before.payout) { return false }
  if longer.size != terms.size + 1 {
    return identical(longer, terms) and (total > limit or reached == 0)
  }

  identical(longer[..terms.size], terms)
    and longer[terms.size].total.value() == total <= limit
    and longer[terms.size].ways.value()
      == reached * ((pennies * entries - earlier) * before.payout.draws.value())
}

spec fn Waiting.waits_for(self, total: Int) -> Bool {
  first = @terms.items().first() else return true
  first.total.value() >= total
}

spec fn Waiting.is_due(self, total: Int) -> Bool {
  first = @terms.items().first() else return false
  first.total.value() == total
}

spec fn Waiting.due(self, total: Int) -> Int {
  if @is_due(total) { @terms.items()[0].ways.value() } else { 0 }
}

spec fn has_taken(before: Waiting, after: Waiting, total: Int) -> Bool {
  terms = before.terms.items()
  identical(after.payout, before.payout)
    and identical(after.terms.items(), if before.is_due(total) { terms[1..] } else { terms })
}

proof fn first_total(run: Run, queues: [Waiting]) {
  require run.is_valid(), queues.size == run.payouts.size - 1
  require every at, queue in queues {
    identical(queue.payout, run.payouts[at + 1]) and queue.terms.items().is_empty()
  }

  claim run.ways_to(0) == big.power(run.payouts[0].draws.value(), run.entries)
  claim run.ways_to(0) == ways.within(run.payouts, run.entries, 0)
  claim run.are_queued(queues, 0, -1)

  nobody_is_paid(run.payouts, run.entries)
  ways.within_adds_up(run.payouts, run.entries, 0)
  ways.no_total_is_negative(run.payouts, run.entries, -1)
}

proof fn never_negative(payouts: [Payout], entries: Int, total: Int) {
  require ways.are_prizes(payouts), total < 0
  claim ways.exactly(payouts, entries, total) == 0

  ways.within_adds_up(payouts, entries, total)
  ways.no_total_is_negative(payouts, entries, total)
}

proof fn nobody_is_paid(payouts: [Payout], entries: Int) {
  require Run { payouts, entries, limit: 0 }.is_valid()
  decreases entries
  claim ways.exactly(payouts, entries, 0) == big.power(payouts[0].draws.value(), entries)

  if entries > 0 {
    nobody_is_paid(payouts, entries - 1)
    prove every payout in payouts[1..] {
      ways.exactly(payouts, entries - 1, 0 - payout.pennies.value()) == 0
    } by {
      never_negative(payouts, entries - 1, 0 - payout.pennies.value())
    }
  }
}

proof fn after_adding(run: Run, before: [Waiting], after: [Waiting], total: Int) {
  require run.is_valid(), run.are_queued(before, total, total - 1), after.size == before.size
  require every at, queue in after {
    has_added(before[at], queue, total, run.ways_to(total), run.entries, run.limit)
  }

  claim run.are_queued(after, total, total)

  prove every at, queue in after { run.is_queued(queue, total, total) } by {
    one_is_added(run, before[at], queue, total)
  }
}

proof fn one_is_added(run: Run, before: Waiting, after: Waiting, total: Int) {
  require before.payout.pennies.value() > 0, run.is_queued(before, total, total - 1)
  require has_added(before, after, total, run.ways_to(total), run.entries, run.limit)
  claim run.is_queued(after, total, total)

  (terms, longer) = (before.terms.items(), after.terms.items())
  last = total + before.payout.pennies.value()
  if longer.size == terms.size + 1 {
    listing_grows(run, before.payout, terms, total, longer[terms.size])
  } else if last <= run.limit {
    listing_reaches_further(run, before.payout, terms, total, last - 1, last)
  }
}

proof fn listing_grows(run: Run, payout: Payout, terms: [Term], after: Int, term: Term) {
  spec last = term.total.value()

  require after < last, run.lists(payout, terms, after, last - 1)
  require term.ways.value() == run.term(payout, last)
  decreases terms.size

  claim run.lists(payout, terms + [term], after, last)

  if terms.first() is some(first) {
    listing_grows(run, payout, terms[1..], first.total.value(), term)
  }
}

proof fn listing_reaches_further(
  run: Run,
  payout: Payout,
  terms: [Term],
  after: Int,
  last: Int,
  further: Int,
) {
  require last <= further,
    run.lists(payout, terms, after, last),
    run.is_silent(payout, last + 1, further + 1)
  decreases terms.size
  claim run.lists(payout, terms, after, further)

  if terms.first() is some(first) {
    listing_reaches_further(run, payout, terms[1..], first.total.value(), last, further)
  }
}

// No entries can reach a total that comes before the first of the queued terms.
proof fn totals_are_skipped(run: Run, queues: [Waiting], total: Int, next: Int) {
  require run.is_valid(), 0 <= total < next <= run.limit + 1, run.are_queued(queues, total, total)
  require every queue in queues { queue.waits_for(next) }
  decreases next - total
  claim every skipped in total + 1..next { run.ways_to(skipped) == 0 }
  claim ways.within(run.payouts, run.entries, next - 1)
    == ways.within(run.payouts, run.entries, total)

  last = next - 1
  if last > total {
    totals_are_skipped(run, queues, total, last)
    prove every queue in queues { queue.due(last) == 0 }
    due_terms_add_up(run, queues, total, last)
    ways.within_adds_up(run.payouts, run.entries, last)
    prove run.ways_to(last) == 0
  }
}

proof fn due_terms_add_up(run: Run, queues: [Waiting], total: Int, next: Int) {
  require run.is_valid(), total < next <= run.limit, run.are_queued(queues, total, total)
  require every queue in queues { queue.waits_for(next) }
  require every skipped in total + 1..next { run.ways_to(skipped) == 0 }
  claim queues.sum(queue => queue.due(next))
    == next * run.payouts[0].draws.value() * run.ways_to(next)

  prove every queue in queues { queue.due(next) == run.term(queue.payout, next) } by {
    one_is_due(run, queue, total, next)
  }

  prove queues.sum(queue => queue.due(next))
    == miller.terms(queues.map(queue => queue.payout), run.payouts, run.entries, next)

  miller.recurrence(run.payouts, run.entries, next)
}

proof fn one_is_due(run: Run, queue: Waiting, total: Int, next: Int) {
  require queue.payout.pennies.value() > 0, total < next <= run.limit
  require run.is_queued(queue, total, total), queue.waits_for(next)
  require every skipped in total + 1..next { run.ways_to(skipped) == 0 }
  claim queue.due(next) == run.term(queue.payout, next)
}

proof fn after_taking(run: Run, before: [Waiting], after: [Waiting], total: Int, next: Int) {
  require run.is_valid(),
    total >= 0,
    run.are_queued(before, total, total),
    after.size == before.size
  require every queue in before { queue.waits_for(next) }
  require before.any(queue => queue.is_due(next))
  require every at, queue in after { has_taken(before[at], queue, next) }
  claim total < next <= run.limit and run.are_queued(after, next, next - 1)
  claim before.sum(queue => queue.due(next))
    == next * run.payouts[0].draws.value() * run.ways_to(next)
  claim ways.within(run.payouts, run.entries, next)
    == ways.within(run.payouts, run.entries, total) + run.ways_to(next)

  totals_are_skipped(run, before, total, next)
  due_terms_add_up(run, before, total, next)
  ways.within_adds_up(run.payouts, run.entries, next)
  prove every at, queue in after { run.is_queued(queue, next, next - 1) } by {
    one_is_taken(run, before[at], queue, total, next)
  }
}

proof fn one_is_taken(run: Run, before: Waiting, after: Waiting, total: Int, next: Int) {
  require total < next, run.is_queued(before, total, total), before.waits_for(next)
  require every skipped in total + 1..next { run.ways_to(skipped) == 0 }
  require has_taken(before, after, next)
  claim run.is_queued(after, next, next - 1)

  pennies = before.payout.pennies.value()
  (last, further) = (min(run.limit, total + pennies), min(run.limit, next - 1 + pennies))

  listing_reaches_further(run, before.payout, after.terms.items(), next, last, further)
}

proof fn division_is_exact(dividend: Int, divisor: Int, quotient: Int) {
  require divisor > 0, dividend == divisor * quotient
  claim dividend.floor_div(divisor) == quotient
}
