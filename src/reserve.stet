// Finds the reserve that a range of sales needs, and the number of entries that needs it.
//
// The need isn't smooth, so no sample of the range would do. The search keeps the largest need that
// it has shown, and the spans of the range that may still need more. It examines the span with the
// highest bound, which leaves shorter spans with lower bounds, until none is left.
import big { Integer }
import ./bounds
import ./budget { EntryCount }
import ./counter { Counter }
import ./counting { zero }
import ./effort { Effort }
import ./fraction { Fraction, divided }
import ./gauge { Finding, Gauge, Method, least_funds }
import ./prizes { Prizes, in_parts, parts_per_penny, worth_of }
import ./shortfall

pub data Sales { fewest: EntryCount, most: EntryCount } where fewest <= most

// Sums are in pennies.
pub type Needed = exactly(sum: Integer, at: EntryCount) | between(low: Integer, high: Integer)

pub type Verdict = enough | not_enough | unsettled

pub fn Needed.verdict(self, reserve: Integer) -> Verdict {
  (low, high) = match self {
    :exactly(sum, _) => (sum, sum)
    :between(low, high) => (low, high)
  }

  if reserve.compare(high) >= 0 { return :enough }
  if reserve.compare(low) < 0 { :not_enough } else { :unsettled }
}

// `high` is enough for every number of entries from the first to the last.
type Span { first: EntryCount, last: EntryCount, high: Integer, has_rough_bound: Bool = false }
  where first <= last

// On a tie the fewer entries go first, since they're quicker to count, and win a tie in the end.
fn goes_first(a: Span, b: Span) -> Bool {
  order = a.high.compare(b.high)
  order > 0 or (order == 0 and a.first < b.first)
}

// So many entries need at least this sum.
type Need { sum: Integer, at: EntryCount }

// The most that this many entries could need without taking this need's place.
fn Need.allows(self, entries: EntryCount) -> Integer {
  if entries < @at { @sum.sub_int(1) } else { @sum }
}

fn Need.outranks(self, span: Span) -> Bool { span.high.compare(@allows(span.first)) <= 0 }

// `long_from` is the fewest entries whose count has turned out to be long.
type Search {
  prizes: Prizes,
  risk: Fraction,
  largest: Need,
  bits: Size = bounds.first_bits,
  long_from: EntryCount = Int.max_value(),
}

pub fn needed(prizes: Prizes, risk: Fraction, sales: Sales, edit effort: Effort) -> Needed {
  var search = Search { prizes, risk, largest: Need { sum: zero, at: sales.fewest } }
  search.run(sales, edit effort)
}

fn Search.run(edit self, sales: Sales, edit effort: Effort) -> Needed {
  var open = Heap<Span>()
  open.push(whole_span(@prizes, sales), goes_first)
  loop {
    span = open.pop(goes_first) else return :exactly(@largest.sum, @largest.at)
    if @largest.outranks(span) { continue }
    if effort.is_spent() { return :between(@largest.sum, span.high) }
    for piece in take @examine(span, edit effort) { open.push(piece, goes_first) }
  }
}

// The loss is at most what it would be if every pot were paid, and every entry won the top prize.
// That's a straight line, so it's largest at one end of the range.
fn whole_span(prizes: Prizes, sales: Sales) -> Span {
  var high = zero
  for entries in [sales.fewest, sales.most] {
    pots = divided(worth_of(prizes.pots, entries), Integer.from_int(parts_per_penny), :ceiling)
    loss = prizes.top_prize().sub(prizes.price).mul_int(entries).add(pots)
    if loss.compare(high) > 0 { high = loss }
  }

  Span { first: sales.fewest, last: sales.most, high }
}

// Returns the parts of the span that may still need more than the largest need.
fn Search.examine(edit self, span: Span, edit effort: Effort) -> List<Span> {
  // This has the small numbers counted first, so that what they need can rule out the large ones.
  if span.last / 2 > span.first { return span.cut_after(2 * span.first) }

  if @risk.top.is_zero() {
    var gauge = @gauge(span, :extremes)
    return @sift(span, span.high, edit gauge, edit effort) else [span]
  }

  is_long = span.last >= @long_from
  if is_long and @avoid_count(span, edit effort) is some(pieces) { return pieces }

  var share = if is_long { effort.share() } else { effort.trial() }
  pieces = @count(span, edit share)
  effort.pay_for(share)
  if share.is_spent() { @long_from = min(@long_from, span.last) }
  pieces
}

fn Search.gauge(self, span: Span, take method: Method) -> Gauge {
  Gauge { prizes: @prizes, risk: @risk, entries: span.last, method }
}

// Returns none if rough bounds have nothing more to tell.
fn Search.avoid_count(edit self, span: Span, edit effort: Effort) -> List<Span>? {
  var gauge = @gauge(span, :rough)
  if gauge.shows(:enough_from(span.first), @largest.allows(span.first), edit effort) { return [] }
  if span.first < span.last
      and gauge.shows(:enough_from(span.last), @largest.allows(span.last), edit effort) {
    return span.cut_after(span.middle())
  }

  // These bounds are the answer if the effort runs out in the count.
  if span.has_rough_bound { return none }
  var bounded = @bound(span, :rough, edit effort)
  takings = @prizes.price.mul_int(span.last)
  for unit in shortfall.coarse_units(@prizes.payouts_missing([]), takings) {
    smaller = @counter(@prizes.rounded(unit, :floor), span, bounded.high)
    larger = @counter(@prizes.rounded(unit, :ceiling), span, bounded.high)
    bounded = @bound(bounded, :rounded(smaller, larger), edit effort)
  }

  [Span { ..bounded, has_rough_bound: true }]
}

fn Search.bound(edit self, span: Span, take method: Method, edit effort: Effort) -> Span {
  var gauge = @gauge(span, method), share = effort.share()
  bounded = @narrowed(span, span.high, edit gauge, edit share)
  @raise(bounded, edit gauge, edit share)
  effort.pay_for(share)
  bounded
}

// A counter for the span, and for reserves from the largest need up to `reach`.
fn Search.counter(self, prizes: Prizes, span: Span, reach: Integer) -> Counter {
  first = least_funds(prizes, span.first, span.last, @largest.sum.sub_int(1))
  Counter.new(prizes, span.last, first, prizes.funds(span.last, reach), @bits)
}

fn Span.middle(self) -> EntryCount { @first + (@last - @first) / 2 }

fn Span.cut_after(self, entries: EntryCount) -> List<Span> {
  [Span { ..self, last: entries }, Span { ..self, first: entries + 1 }]
}

fn Search.count(edit self, span: Span, edit effort: Effort) -> List<Span> {
  // The span's bound may be far above its need, so the count goes only some way past what's known.
  known = @largest.sum
  reach = lesser(span.high, known.shl(1).add(@prizes.price.mul_int(span.last).shr(2)))

  var gauge = @gauge(span, :counting(@counter(@prizes, span, reach)))
  if @sift(span, reach, edit gauge, edit effort) is some(pieces) { return pieces }

  // The count either stopped short of the need, or was too rough to find it.
  if @largest.sum.compare(reach) <= 0 and not effort.is_spent() { @bits *= 2 }
  [span]
}

// Settles the span's last number of entries, and bounds the others in pieces that get shorter
// toward it. Returns none if the gauge can't settle it.
fn Search.sift(
  edit self,
  span: Span,
  reach: Integer,
  edit gauge: Gauge,
  edit effort: Effort,
) -> List<Span>? {
  last = @narrowed(Span { ..span, first: span.last }, reach, edit gauge, edit effort)
  @raise(last, edit gauge, edit effort)
  if not @largest.outranks(last) { return none }

  var pieces = List<Span>(), first = span.first
  while first < span.last {
    rest = @narrowed(Span { ..span, first }, reach, edit gauge, edit effort)
    if @largest.outranks(rest) { break }
    pieces.push(Span { ..rest, last: rest.middle() })
    first = rest.middle() + 1
  }

  pieces
}

// Lowers the span's bound. The gauge is close for reserves up to `reach` at the span's last number
// of entries, and may be no use above that, so the search starts there.
fn Search.narrowed(
  self,
  span: Span,
  reach: Integer,
  edit gauge: Gauge,
  edit effort: Effort,
) -> Span {
  if @largest.outranks(span) { return span }
  finding = Finding.enough_from(span.first)
  spread = @prizes.price.mul_int(span.last - span.first)
  start = lesser(span.high, reach.add(spread))
  if start != span.high and not gauge.shows(finding, start, edit effort) { return span }

  // Where the takings vary, the last few pennies aren't worth finding.
  slack = spread.shr(3)
  Span {
    ..span,
    high: gauge.nearest(finding, start, @largest.allows(span.first), slack, edit effort),
  }
}

fn lesser(a: Integer, b: Integer) -> Integer {
  if a.compare(b) <= 0 { a } else { b }
}

// Makes the span's last number of entries the largest need, if the gauge shows that it should be.
fn Search.raise(edit self, span: Span, edit gauge: Gauge, edit effort: Effort) {
  allowed = @largest.allows(span.last)
  if span.high.compare(allowed) <= 0 { return }
  short = gauge.nearest(:too_small, allowed.sub_int(1), span.high.sub_int(1), zero, edit effort)
  if short.compare(allowed) >= 0 { @largest = Need { sum: short.add_int(1), at: span.last } }
}
