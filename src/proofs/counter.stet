// Why a table of merged and lowered payouts counts the wins that it was made from.
part of counter

// The ways that it gives for a limit in parts.
spec fn Fixed.within(self, limit: Int) -> Int {
  table = @table else return 0
  ways.within(table.payouts, table.entries, limit.floor_div(1_000_000) - @least.value())
}

spec fn Fixed.counts(self, wins: [WinCount], entries: Int) -> Bool {
  opaque

  every limit: Count {
    @within(limit.value) == paying.within(wins, entries, [], [], 0, limit.value)
  }
}

proof fn Fixed.counts_at(self, wins: [WinCount], entries: Int, limit: Count) {
  require @counts(wins, entries)
  claim @within(limit.value) == paying.within(wins, entries, [], [], 0, limit.value)
}

proof fn Fixed.counts_lowered(
  self,
  wins: [WinCount],
  entries: EntryCount,
  unsorted: [Payout],
  lowered: Lowered,
) {
  require paying.are_fixed_prizes(unsorted, wins, 1), lowered.stands_for(unsorted)
  require @least.value() == lowered.least.value() * entries
  require @table is some(table) and table.entries == entries and table.payouts == lowered.payouts
  claim @counts(wins, entries)

  prove every limit: Count {
    @within(limit.value) == paying.within(wins, entries, [], [], 0, limit.value)
  } by {
    paying.fixed_prizes_alone(unsorted, wins, 1, entries, [], 0, limit.value)
  }
}
