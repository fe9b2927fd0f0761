// Finds the reserve that a range of sales needs, and the number of entries that needs it.
//
// The need isn't smooth, so no sample of the range would do. The search keeps the largest need that
// it has shown, and the spans of the range that may still need more. It examines the span with the
// highest bound, which leaves shorter spans with lower bounds, until none is left.
import big { Integer }
import ./bounds
import ./budget { EntryCount }
import ./counter { Counter }
import ./counting { zero }
import ./effort { Effort }
import ./fraction { Fraction, divided }
import ./gauge { Gauge, least_funds }
import ./prizes { Prizes, in_parts, parts_per_penny, worth_of }

pub data Sales { fewest: EntryCount, most: EntryCount } where fewest <= most

// Sums are in pennies.
pub type Needed = exactly(sum: Integer, at: EntryCount) | between(low: Integer, high: Integer)

pub type Verdict = enough | not_enough | unsettled

pub fn Needed.verdict(self, reserve: Integer) -> Verdict {
  (low, high) = match self {
    :exactly(sum, _) => (sum, sum)
    :between(low, high) => (low, high)
  }

  if reserve.compare(high) >= 0 { return :enough }
  if reserve.compare(low) < 0 { :not_enough } else { :unsettled }
}

// `high` is enough for every number of entries from the first to the last.
type Span { first: EntryCount, last: EntryCount, high: Integer } where first <= last

// On a tie the fewer entries go first, since they're quicker to count, and win a tie in the end.
fn goes_first(a: Span, b: Span) -> Bool {
  order = a.high.compare(b.high)
  order > 0 or (order == 0 and a.first < b.first)
}

// So many entries need at least this sum.
type Need { sum: Integer, at: EntryCount }

// The most that this many entries could need without taking this need's place.
fn Need.allows(self, entries: EntryCount) -> Integer {
  if entries < @at { @sum.sub_int(1) } else { @sum }
}

fn Need.outranks(self, span: Span) -> Bool { span.high.compare(@allows(span.first)) <= 0 }

type Search { prizes: Prizes, risk: Fraction, largest: Need, bits: Size = bounds.first_bits }

pub fn needed(prizes: Prizes, risk: Fraction, sales: Sales, edit effort: Effort) -> Needed {
  var search = Search { prizes, risk, largest: Need { sum: zero, at: sales.fewest } }
  var open = Heap<Span>()
  open.push(whole_span(prizes, sales), goes_first)
  loop {
    span = open.pop(goes_first) else return :exactly(search.largest.sum, search.largest.at)
    if search.largest.outranks(span) { continue }
    if effort.is_spent() { return :between(search.largest.sum, span.high) }
    for piece in take search.examine(span, edit effort) { open.push(piece, goes_first) }
  }
}

// The loss is at most what it would be if every pot were paid, and every entry won the top prize.
// That's a straight line, so it's largest at one end of the range.
fn whole_span(prizes: Prizes, sales: Sales) -> Span {
  var high = zero
  for entries in [sales.fewest, sales.most] {
    pots = divided(worth_of(prizes.pots, entries), Integer.from_int(parts_per_penny), :ceiling)
    loss = prizes.top_prize().sub(prizes.price).mul_int(entries).add(pots)
    if loss.compare(high) > 0 { high = loss }
  }

  Span { first: sales.fewest, last: sales.most, high }
}

// Returns the parts of the span that may still need more than the largest need.
fn Search.examine(edit self, span: Span, edit effort: Effort) -> List<Span> {
  // This has the small numbers counted first, so that what they need can rule out the large ones.
  if span.last / 2 > span.first { return span.cut_after(2 * span.first) }

  if @risk.top.is_zero() {
    var gauge = Gauge { prizes: @prizes, risk: @risk, entries: span.last, method: :extremes }
    return @sift(span, edit gauge, edit effort) else [span]
  }

  var share = effort.share()
  pieces = @count(span, edit share)
  effort.pay_for(share)
  pieces
}

fn Span.cut_after(self, entries: EntryCount) -> List<Span> {
  [Span { ..self, last: entries }, Span { ..self, first: entries + 1 }]
}

fn Search.count(edit self, span: Span, edit effort: Effort) -> List<Span> {
  // The span's bound may be far above its need, so the count only goes to twice what's known.
  known = @largest.sum
  twice = if known.is_zero() { zero } else { @prizes.price.mul_int(span.last).add(known.shl(1)) }
  reach = if twice.compare(span.high) < 0 { twice } else { span.high }

  first = least_funds(@prizes, span.first, span.last, known.sub_int(1))
  counter = Counter.new(@prizes, span.last, first, @prizes.funds(span.last, reach), @bits)
  var gauge = Gauge { prizes: @prizes, risk: @risk, entries: span.last, method: :counting(counter) }
  if @sift(span, edit gauge, edit effort) is some(pieces) { return pieces }

  // The count either stopped short of the need, or was too rough to find it.
  if @largest.sum.compare(reach) <= 0 and not effort.is_spent() { @bits *= 2 }
  [span]
}

// Settles the span's last number of entries, and bounds the others in pieces that get shorter
// toward it. Returns none if the gauge can't settle it.
fn Search.sift(edit self, span: Span, edit gauge: Gauge, edit effort: Effort) -> List<Span>? {
  last = @narrowed(Span { ..span, first: span.last }, edit gauge, edit effort)
  @raise(last, edit gauge, edit effort)
  if not @largest.outranks(last) { return none }

  var pieces = List<Span>(), first = span.first
  while first < span.last {
    rest = @narrowed(Span { ..span, first }, edit gauge, edit effort)
    if @largest.outranks(rest) { break }
    middle = first + (span.last - first) / 2
    pieces.push(Span { ..rest, last: middle })
    first = middle + 1
  }

  pieces
}

// Lowers the span's bound. The takings vary across a long span, so pennies hardly matter there.
fn Search.narrowed(self, span: Span, edit gauge: Gauge, edit effort: Effort) -> Span {
  if @largest.outranks(span) { return span }
  slack = @prizes.price.mul_int((span.last - span.first) / 8)
  goal = @largest.allows(span.first)
  Span {
    ..span,
    high: gauge.nearest(:enough_from(span.first), span.high, goal, slack, edit effort),
  }
}

// Makes the span's last number of entries the largest need, if the gauge shows that it should be.
fn Search.raise(edit self, span: Span, edit gauge: Gauge, edit effort: Effort) {
  allowed = @largest.allows(span.last)
  if span.high.compare(allowed) <= 0 { return }
  short = gauge.nearest(:too_small, allowed.sub_int(1), span.high.sub_int(1), zero, edit effort)
  if short.compare(allowed) >= 0 { @largest = Need { sum: short.add_int(1), at: span.last } }
}
