// Searches a range of sales for the number of entries that needs the largest reserve.
//
// The need isn't smooth, so no sample of the range would do. The search keeps the largest need that
// it has shown, and the spans of the range that may still need more. It examines the span with the
// highest bound, which leaves shorter spans with lower bounds, until none is left.
part proofs/reserve_search

import big { Integer }
import ./bounds
import ./budget { EntryCount }
import ./counter { Counter }
import ./counting { greater, lesser, zero }
import ./effort { Effort }
import ./fixed_prizes
import ./fraction { Fraction, divided }
import ./gauge { Finding, Gauge, Method, covers, is_enough, least_funds }
import ./prizes { Prizes, parts_per_penny, worth_of }
import ./reserve { Needed, Sales, is_between, is_needed_at }

// `high` is enough for every number of entries from the first to the last. Prizes that are rounded
// to `tried_unit`, or to a larger one, have nothing more to tell of them.
type Span {
  first: EntryCount,
  last: EntryCount,
  high: Integer,
  has_rough_bound: Bool = false,
  tried_unit: Integer? = none,
} where first <= last

// On a tie the fewer entries go first, since they're quicker to count, and win a tie in the end.
fn goes_first(a: Span, b: Span) -> Bool {
  order = a.high.compare(b.high)
  order > 0 or (order == 0 and a.first < b.first)
}

// The largest need that has been shown: so many entries need at least this sum.
type Peak { sum: Integer, at: EntryCount }

// The most that this many entries could need without becoming the peak.
fn Peak.allows(self, entries: EntryCount) -> Integer {
  if entries < @at { @sum.sub_int(1) } else { @sum }
}

fn Peak.outranks(self, span: Span) -> Bool { span.high.compare(@allows(span.first)) <= 0 }

// `long_from` is the fewest entries whose count has turned out to be long. `bits` is the precision
// of an exact count, and of one in the finest unit, which is a cheap way to find what it needs.
// Coarser counts have their own, since they go much further past the need, and so may take more.
type Search {
  prizes: Prizes,
  risk: Fraction,
  sales: Sales,
  peak: Peak,
  bits: Size = bounds.first_bits,
  coarse_bits: Size = bounds.first_bits,
  long_from: EntryCount = Int.max_value(),
}
  claim @risk.top.value() >= 0 and @sales.fewest <= @peak.at <= @sales.most
  claim if @peak.sum.value() == 0 {
    @peak.at == @sales.fewest
  } else {
    @peak.sum.value() > 0 and not is_enough(@prizes, @risk, @peak.at, @peak.sum.value() - 1)
  }

pub fn largest_need(prizes: Prizes, risk: Fraction, sales: Sales, edit effort: Effort) -> Needed {
  require not risk.top.negative
  claim result.is_right(prizes, risk, sales)
  claim if result is :between(_, _) { effort.is_spent() }

  var search = Search { prizes, risk, sales, peak: Peak { sum: zero, at: sales.fewest } }
  search.run(edit effort)
}

fn Search.run(edit self, edit effort: Effort) -> Needed {
  claim @follows(old self) and result.is_right(@prizes, @risk, @sales)
  claim if result is :between(_, _) { effort.is_spent() }

  var open = Heap<Span>()
  open.push(@whole_span(), goes_first)
  loop {
    invariant @follows(old self) and is_heap(open.items(), goes_first)
    invariant @accounts_for(@sales.fewest, @sales.most, open.items())

    spec spans = open.items()
    span = open.pop(goes_first) else {
      proof @is_finished()
      return :exactly(@peak.sum, @peak.at)
    }

    proof @settles(span.first, span.last, span.high.value())
    if @peak.outranks(span) { continue }
    if effort.is_spent() {
      proof @is_bounded(spans, span.high.value())
      return :between(@peak.sum, span.high)
    }

    spec before = self
    pieces = @examine(span, edit effort)
    proof @stays_settled(before)
    for at, piece in pieces {
      invariant is_heap(open.items(), goes_first)
      invariant @accounts_for(@sales.fewest, @sales.most, open.items() + pieces[at..])

      open.push(piece, goes_first)
    }
  }
}

// The loss is at most what it would be if every pot were paid, and every entry won the top prize.
// That's a straight line, so it's largest at one end of the range.
fn Search.whole_span(self) -> Span {
  claim result.first == @sales.fewest and result.last == @sales.most and @holds(result)

  top = @prizes.top_prize()
  high = greater(zero, greater(@worst_loss(top, @sales.fewest), @worst_loss(top, @sales.most)))
  proof gauge.worst_case_is_covered(
    @prizes,
    @risk,
    top.value(),
    @sales.fewest,
    @sales.most,
    high.value(),
  )
  Span { first: @sales.fewest, last: @sales.most, high }
}

fn Search.worst_loss(self, top_prize: Integer, entries: EntryCount) -> Integer {
  claim gauge.worst_loss(@prizes, top_prize.value(), entries) <= 1_000_000 * result.value()

  pots = divided(worth_of(@prizes.pots, entries), Integer.from_int(parts_per_penny), :ceiling)
  top_prize.sub(@prizes.price).mul_int(entries).add(pots)
}

// Returns the parts of the span that may still need more than the largest need.
fn Search.examine(edit self, span: Span, edit effort: Effort) -> List<Span> {
  proved require @holds(span)
  claim @follows(old self) and @accounts_for(span.first, span.last, result)

  // This has the small numbers counted first, so that what they need can rule out the large ones.
  if span.last / 2 > span.first { return span.cut_after(2 * span.first) }

  if @risk.top.is_zero() {
    var gauge = @gauge(span, :extremes)
    return @sift(span, span.high, edit gauge, edit effort) else [span]
  }

  is_long = span.last >= @long_from
  if is_long and @avoid_count(span, edit effort) is some(pieces) { return pieces }

  var share = if is_long { effort.share() } else { effort.trial() }
  pieces = @count(span, edit share)
  effort.pay_for(share)
  if share.is_spent() { @long_from = min(@long_from, span.last) }
  pieces
}

fn Search.gauge(self, span: Span, take method: Method) -> Gauge {
  proved require method.suits(@prizes, @risk, span.last)

  Gauge.new(@prizes, @risk, span.last, method)
}

// Returns none if rough bounds and rounded prizes have nothing more to tell.
fn Search.avoid_count(edit self, span: Span, edit effort: Effort) -> List<Span>? {
  proved require @holds(span)
  claim @follows(old self)
  claim if result is some(pieces) { @accounts_for(span.first, span.last, pieces) }

  var gauge = @gauge(span, :rough)
  if gauge.shows(:enough_from(span.first), @peak.allows(span.first), edit effort) { return [] }
  if span.first < span.last
      and gauge.shows(:enough_from(span.last), @peak.allows(span.last), edit effort) {
    return span.cut_after(span.middle())
  }

  // These bounds are the answer if the effort runs out in the count.
  if not span.has_rough_bound {
    bounded = @narrowed(span, span.high, edit gauge, edit effort)
    @raise(bounded, edit gauge, edit effort)
    return [Span { ..bounded, has_rough_bound: true }]
  }

  funds = @prizes.price.mul_int(span.last).add(span.high)
  units = fixed_prizes.coarse_units(@prizes.payouts_missing([]), funds)
  at = try units.find_where(unit => span.is_untried(unit))

  var share = effort.share()
  pieces = @count_rounded(span, units[at], is_finest: at == units.size - 1, edit share)
  effort.pay_for(share)
  pieces
}

fn Span.is_untried(self, unit: Integer) -> Bool {
  tried = @tried_unit else return true
  unit.compare(tried) < 0
}

// Prizes that are rounded to the unit have far fewer totals to count. They rule out most numbers of
// entries, so that only those that come close to the largest need are left for a finer count.
fn Search.count_rounded(
  edit self,
  span: Span,
  unit: Integer,
  is_finest: Bool,
  edit effort: Effort,
) -> List<Span> {
  proved require @holds(span)
  claim @follows(old self) and @accounts_for(span.first, span.last, result)

  bits = if is_finest { @bits } else { @coarse_bits }
  smaller = @counter(@prizes.rounded(unit, :floor), span, span.high, bits)
  larger = @counter(@prizes.rounded(unit, :ceiling), span, span.high, bits)
  var gauge = @gauge(span, :rounded(smaller, larger))
  whole = @narrowed(span, span.high, edit gauge, edit effort)
  last = @narrowed(Span { ..whole, first: span.last }, span.high, edit gauge, edit effort)
  @raise(last, edit gauge, edit effort)
  if gauge.was_vague and not effort.is_spent() {
    if is_finest { @bits *= 2 } else { @coarse_bits *= 2 }
    return [whole]
  }

  // Cutting the span is no help once the rounding hides more than its takings vary.
  if @spread(span).compare(last.high.sub(@peak.sum)) <= 0 {
    return [Span { ..whole, tried_unit: unit }]
  }

  @before_last(whole, span.high, edit gauge, edit effort) + [Span { ..last, tried_unit: unit }]
}

// How much the takings vary in the span.
fn Search.spread(self, span: Span) -> Integer { @prizes.price.mul_int(span.last - span.first) }

// A counter for the span, and for reserves from the largest need up to `reach`.
fn Search.counter(self, prizes: Prizes, span: Span, reach: Integer, bits: Size) -> Counter {
  first = least_funds(prizes, span.first, span.last, @peak.sum.sub_int(1))
  Counter.new(prizes, span.last, first, prizes.funds(span.last, reach), bits)
}

fn Span.middle(self) -> EntryCount { @first + (@last - @first) / 2 }

fn Span.cut_after(self, entries: EntryCount) -> List<Span> {
  [Span { ..self, last: entries }, Span { ..self, first: entries + 1 }]
}

fn Search.count(edit self, span: Span, edit effort: Effort) -> List<Span> {
  proved require @holds(span)
  claim @follows(old self) and @accounts_for(span.first, span.last, result)

  // The span's bound may be far above its need, so the count goes only some way past what's known.
  known = @peak.sum
  reach = lesser(span.high, known.shl(1).add(@prizes.price.mul_int(span.last).shr(2)))

  var gauge = @gauge(span, :counting(@counter(@prizes, span, reach, @bits)))
  if @sift(span, reach, edit gauge, edit effort) is some(pieces) { return pieces }

  // The count either stopped short of the need, or was too rough to find it.
  if @peak.sum.compare(reach) <= 0 and not effort.is_spent() { @bits *= 2 }
  [span]
}

// Settles the span's last number of entries, and bounds the others. Returns none if the gauge can't
// settle it.
fn Search.sift(
  edit self,
  span: Span,
  reach: Integer,
  edit gauge: Gauge,
  edit effort: Effort,
) -> List<Span>? {
  proved require @holds(span), @suits(gauge, span)
  claim @follows(old self)
  claim if result is some(pieces) { @accounts_for(span.first, span.last, pieces) }

  last = @narrowed(Span { ..span, first: span.last }, reach, edit gauge, edit effort)
  @raise(last, edit gauge, edit effort)
  if not @peak.outranks(last) { return none }

  proof @settles(last.first, last.last, last.high.value())
  @before_last(span, reach, edit gauge, edit effort)
}

// Bounds all but the span's last number of entries, in pieces that get shorter toward it.
fn Search.before_last(
  self,
  span: Span,
  reach: Integer,
  edit gauge: Gauge,
  edit effort: Effort,
) -> List<Span> {
  proved require @holds(span), @suits(gauge, span)
  claim @accounts_for(span.first, span.last - 1, result)

  var pieces = List<Span>(), first = span.first
  while first < span.last {
    invariant @accounts_for(span.first, first - 1, pieces)

    rest = @narrowed(Span { ..span, first }, reach, edit gauge, edit effort)
    proof @settles(rest.first, rest.last, rest.high.value())
    if @peak.outranks(rest) { break }
    pieces.push(Span { ..rest, last: rest.middle() })
    first = rest.middle() + 1
  }

  pieces
}

// Lowers the span's bound. The gauge is close for reserves up to `reach` at the span's last number
// of entries, and may be no use above that, so the search starts there.
fn Search.narrowed(
  self,
  span: Span,
  reach: Integer,
  edit gauge: Gauge,
  edit effort: Effort,
) -> Span {
  proved require @holds(span), @suits(gauge, span)
  claim @holds(result) and result.first == span.first and result.last == span.last
  claim gauge.is_like(old gauge)

  if @peak.outranks(span) { return span }
  finding = Finding.enough_from(span.first)
  spread = @spread(span)
  start = lesser(span.high, reach.add(spread))
  if start.compare(span.high) != 0 and not gauge.shows(finding, start, edit effort) { return span }

  // Where the takings vary, the last few pennies aren't worth finding.
  slack = spread.shr(3)
  Span { ..span, high: gauge.nearest(finding, start, @peak.allows(span.first), slack, edit effort) }
}

// Makes the span's last number of entries the largest need, if the gauge shows that it should be.
fn Search.raise(edit self, span: Span, edit gauge: Gauge, edit effort: Effort) {
  proved require @holds(span), @suits(gauge, span)
  claim @follows(old self) and gauge.is_like(old gauge)

  allowed = @peak.allows(span.last)
  if span.high.compare(allowed) <= 0 { return }
  short = gauge.nearest(:too_small, allowed.sub_int(1), span.high.sub_int(1), zero, edit effort)
  if short.compare(allowed) >= 0 { @peak = Peak { sum: short.add_int(1), at: span.last } }
}
