// Why no number of entries is lost from the search until it's known to need no more than the
// peak.
part of reserve_search

spec fn Peak.most_for(self, entries: Int) -> Int {
  if entries < @at { @sum.value() - 1 } else { @sum.value() }
}

spec fn Peak.is_at_least(self, other: Peak) -> Bool {
  @sum.value() > other.sum.value() or (@sum.value() == other.sum.value() and @at <= other.at)
}

// Whether it's the same search, and has lost nothing that it knew.
spec fn Search.follows(self, before: Search) -> Bool {
  @prizes == before.prizes
    and @risk == before.risk
    and @sales == before.sales
    and @peak.is_at_least(before.peak)
}

spec fn Search.holds(self, span: Span) -> Bool {
  @sales.fewest <= span.first
    and span.last <= @sales.most
    and covers(@prizes, @risk, span.first, span.last, span.high.value())
}

spec fn Search.suits(self, gauge: Gauge, span: Span) -> Bool {
  gauge.prizes == @prizes and gauge.risk == @risk and gauge.entries == span.last
}

spec fn Search.is_settled(self, entries: Int) -> Bool {
  is_enough(@prizes, @risk, entries, @peak.most_for(entries))
}

// Whether each number of entries from the first to the last is settled, or is in one of the pieces.
spec fn Search.accounts_for(self, first: Int, last: Int, pieces: [Span]) -> Bool {
  (every piece in pieces { @holds(piece) }) and every entries in first..last + 1 {
    @is_settled(entries) or pieces.any(piece => piece.first <= entries <= piece.last)
  }
}

proof fn Search.settles(self, first: Int, last: Int, high: Int) {
  claim if covers(@prizes, @risk, first, last, high) and high <= @peak.most_for(first) {
    every entries in first..last + 1 { @is_settled(entries) }
  }

  if covers(@prizes, @risk, first, last, high) and high <= @peak.most_for(first) {
    prove every entries in first..last + 1 { @is_settled(entries) } by {
      gauge.more_is_enough(@prizes, @risk, entries, high, @peak.most_for(entries))
    }
  }
}

proof fn Search.stays_settled(self, before: Search) {
  require @follows(before)
  claim every entries in @sales.fewest..@sales.most + 1 {
    if before.is_settled(entries) { @is_settled(entries) }
  }

  prove every entries in @sales.fewest..@sales.most + 1 {
    if before.is_settled(entries) { @is_settled(entries) }
  } by {
    gauge.more_is_enough(
      @prizes,
      @risk,
      entries,
      before.peak.most_for(entries),
      @peak.most_for(entries),
    )
  }
}

proof fn Search.is_finished(self) {
  require @accounts_for(@sales.fewest, @sales.most, [])
  claim is_needed_at(@prizes, @risk, @sales, @peak.sum.value(), @peak.at)

  @is_bounded([], @peak.sum.value())
}

proof fn Search.is_bounded(self, open: [Span], high: Int) {
  require @accounts_for(@sales.fewest, @sales.most, open)
  require @peak.sum.value() <= high, every span in open { span.high.value() <= high }
  claim is_between(@prizes, @risk, @sales, @peak.sum.value(), high)

  prove every entries in @sales.fewest..@sales.most + 1 {
    is_enough(@prizes, @risk, entries, high)
  } by {
    if open.first_where(piece => piece.first <= entries <= piece.last) is some(span) {
      gauge.more_is_enough(@prizes, @risk, entries, span.high.value(), high)
    }
  }
}
