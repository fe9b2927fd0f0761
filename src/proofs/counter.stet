// Why a table of merged and lowered payouts counts the wins that it was made from.
part of counter

// The ways that it gives for a limit in parts.
spec fn Fixed.within(self, limit: Int) -> Int {
  table = @table else return 0
  ways.within(table.payouts, table.entries, limit.floor_div(1_000_000) - @least.value())
}

spec fn Fixed.counts(self, wins: [WinCount], entries: Int) -> Bool {
  opaque

  every limit: Count {
    @within(limit.value) == paying.within(wins, entries, [], [], 0, limit.value)
  }
}

proof fn Fixed.counts_at(self, wins: [WinCount], entries: Int, limit: Count) {
  require @counts(wins, entries)
  claim @within(limit.value) == paying.within(wins, entries, [], [], 0, limit.value)
}

proof fn Fixed.counts_lowered(
  self,
  wins: [WinCount],
  entries: Int,
  unsorted: [Payout],
  payouts: [Payout],
  by: Int,
) {
  require entries >= 0,
    paying.are_fixed_prizes(unsorted, wins, 1),
    shortfall.pay_alike(payouts, unsorted)
  require @least.value() == by * entries
  require @table is some(table)
    and table.entries == entries
    and ways.pay_more(payouts, table.payouts, by)
    and ways.pay_more(table.payouts, payouts, -by)
  claim @counts(wins, entries)

  if @table is some(counted) {
    prove every limit: Count {
      @within(limit.value) == paying.within(wins, entries, [], [], 0, limit.value)
    } by {
      pennies = limit.value.floor_div(1_000_000)
      paying.fixed_prizes_alone(unsorted, wins, 1, entries, [], 0, limit.value)
      shortfall.merging_keeps_ways(payouts, unsorted, entries, pennies)
      ways.larger_payouts_fit_less(counted.payouts, payouts, -by, entries, pennies)
    }
  }
}
