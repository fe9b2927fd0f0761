// Searches a range of sales for the number of entries that needs the largest reserve.
//
// The need isn't smooth, so no sample of the range would do. The search keeps the largest need that
// it has shown, which is its *peak*, and the spans of the range that may still need more. It
// examines the span with the highest bound, which leaves shorter spans with lower bounds, until
// none is left. Each time, the span meets the first of these stages that applies to it:
//
// 1. A span whose entries more than double is cut. So the small numbers are counted first, and what
//    they need can rule out the large ones.
// 2. With a risk of 0, the worst case settles it, and nothing is counted.
// 3. An exact count is tried briefly, unless one has proved long with so many entries or fewer.
// 4. Rough bounds drop or halve the span, if they can.
// 5. Rough bounds tighten its bound, once. They're the answer if the effort runs out in a count.
// 6. It's counted with rounded prizes, in each unit from the largest down. Those have far fewer
//    totals, and leave only the numbers of entries that come close to the peak.
// 7. It's counted exactly, with all the effort that's left.
part proofs/reserve_search

import big { Integer }
import ./bounds
import ./budget { EntryCount }
import ./counter { Counter }
import ./counting { greater, lesser, zero }
import ./effort { Effort }
import ./fixed_prizes
import ./fraction { Fraction, divided }
import ./gauge { Finding, Gauge, Method, covers, is_enough, least_funds }
import ./prizes { Prizes, parts_per_penny, worth_of }
import ./reserve { Needed, Sales, is_between, is_needed_at }
import ./span { Progress, Span, goes_first }

// The largest need that has been shown: so many entries need at least this sum.
type Peak { sum: Integer, at: EntryCount }

// The most that this many entries could need without becoming the peak.
fn Peak.allows(self, entries: EntryCount) -> Integer {
  if entries < @at { @sum.sub_int(1) } else { @sum }
}

fn Peak.outranks(self, span: Span) -> Bool { span.high.compare(@allows(span.first)) <= 0 }

type Search {
  prizes: Prizes,
  risk: Fraction,
  sales: Sales,
  peak: Peak,

  // The fewest entries whose exact count has turned out to be long.
  long_counts_from: EntryCount = Int.max_value(),

  // The precision of an exact count. A count in the finest unit shares it, since that's a cheap way
  // to find how many bits the exact one will take.
  fine_bits: Size = bounds.first_bits,

  // Coarser counts have their own, since they go much further past the need, and may take more.
  coarse_bits: Size = bounds.first_bits,
}
  claim @risk.top.value() >= 0 and @sales.fewest <= @peak.at <= @sales.most
  claim if @peak.sum.value() == 0 {
    @peak.at == @sales.fewest
  } else {
    @peak.sum.value() > 0 and not is_enough(@prizes, @risk, @peak.at, @peak.sum.value() - 1)
  }

pub fn largest_need(prizes: Prizes, risk: Fraction, sales: Sales, edit effort: Effort) -> Needed {
  require not risk.top.negative
  claim result.is_right(prizes, risk, sales)
  claim if result is :between(_, _) { effort.is_spent() }

  var search = Search { prizes, risk, sales, peak: Peak { sum: zero, at: sales.fewest } }
  search.run(edit effort)
}

fn Search.run(edit self, edit effort: Effort) -> Needed {
  claim @follows(old self) and result.is_right(@prizes, @risk, @sales)
  claim if result is :between(_, _) { effort.is_spent() }

  var open = Heap<Span>()
  open.push(@whole_span(), goes_first)
  loop {
    invariant @follows(old self) and is_heap(open.items(), goes_first)
    invariant @accounts_for(@sales.fewest, @sales.most, open.items())

    spec spans = open.items()
    span = open.pop(goes_first) else {
      proof @is_finished()
      return :exactly(@peak.sum, @peak.at)
    }

    proof @settles(span.first, span.last, span.high.value())
    if @peak.outranks(span) { continue }
    if effort.is_spent() {
      proof @is_bounded(spans, span.high.value())
      return :between(@peak.sum, span.high)
    }

    spec before = self
    pieces = @examine(span, edit effort)
    proof @stays_settled(before)
    for at, piece in pieces {
      invariant is_heap(open.items(), goes_first)
      invariant @accounts_for(@sales.fewest, @sales.most, open.items() + pieces[at..])

      open.push(piece, goes_first)
    }
  }
}

// The loss is at most what it would be if every pot were paid, and every entry won the top prize.
// That's a straight line, so it's largest at one end of the range.
fn Search.whole_span(self) -> Span {
  claim result.first == @sales.fewest and result.last == @sales.most and @holds(result)

  top = @prizes.top_prize()
  high = greater(zero, greater(@worst_loss(top, @sales.fewest), @worst_loss(top, @sales.most)))
  proof gauge.worst_case_is_covered(
    @prizes,
    @risk,
    top.value(),
    @sales.fewest,
    @sales.most,
    high.value(),
  )
  Span { first: @sales.fewest, last: @sales.most, high }
}

fn Search.worst_loss(self, top_prize: Integer, entries: EntryCount) -> Integer {
  claim gauge.worst_loss(@prizes, top_prize.value(), entries) <= 1_000_000 * result.value()

  pots = divided(worth_of(@prizes.pots, entries), Integer.from_int(parts_per_penny), :ceiling)
  top_prize.sub(@prizes.price).mul_int(entries).add(pots)
}

// Takes the span through its next stage, and returns the parts of it that may still need more than
// the peak. The numbers are those of the stages at the top of this file.
fn Search.examine(edit self, span: Span, edit effort: Effort) -> List<Span> {
  proved require @holds(span)
  claim @follows(old self) and @accounts_for(span.first, span.last, result)

  if span.last / 2 > span.first { return span.cut_after(2 * span.first) }          // 1
  if @risk.top.is_zero() { return @settle_by_worst_case(span, edit effort) }       // 2
  if span.last < @long_counts_from { return @try_short_count(span, edit effort) }  // 3
  if @rule_out_roughly(span, edit effort) is some(pieces) { return pieces }        // 4
  if span.progress is :not_started { return [@bound_roughly(span, edit effort)] }  // 5

  var share = effort.share()
  pieces = match @next_rounding(span) {
    some(rounding) => @count_rounded(span, rounding, edit share)  // 6
    none => @count_exactly(span, edit share)                      // 7
  }

  effort.pay_for(share)
  pieces
}

fn Search.settle_by_worst_case(edit self, span: Span, edit effort: Effort) -> List<Span> {
  proved require @holds(span), @risk.top.value() == 0
  claim @follows(old self) and @accounts_for(span.first, span.last, result)

  var gauge = @gauge(span, :extremes)
  @settle_last(span, span.high, edit gauge, edit effort) else [span]
}

fn Search.try_short_count(edit self, span: Span, edit effort: Effort) -> List<Span> {
  proved require @holds(span)
  claim @follows(old self) and @accounts_for(span.first, span.last, result)

  var trial = effort.trial()
  pieces = @count_exactly(span, edit trial)
  effort.pay_for(trial)
  if trial.is_spent() { @long_counts_from = span.last }
  pieces
}

// Drops the span if rough bounds rule it all out, and halves it if they rule out its last number of
// entries. Otherwise it returns none.
fn Search.rule_out_roughly(self, span: Span, edit effort: Effort) -> List<Span>? {
  proved require @holds(span)
  claim if result is some(pieces) { @accounts_for(span.first, span.last, pieces) }

  var gauge = @gauge(span, :rough)
  if gauge.shows(:enough_from(span.first), @peak.allows(span.first), edit effort) { return [] }
  if span.first < span.last
      and gauge.shows(:enough_from(span.last), @peak.allows(span.last), edit effort) {
    return span.cut_after(span.middle())
  }

  none
}

fn Search.bound_roughly(edit self, span: Span, edit effort: Effort) -> Span {
  proved require @holds(span)
  claim @follows(old self) and @accounts_for(span.first, span.last, [result])

  var gauge = @gauge(span, :rough)
  bounded = @with_tighter_bound(span, span.high, edit gauge, edit effort)
  @raise_peak(bounded, edit gauge, edit effort)
  Span { ..bounded, progress: :bounded_roughly }
}

data Rounding { unit: Integer, is_finest: Bool }

// The largest unit that's worth trying, and that the span hasn't been through.
fn Search.next_rounding(self, span: Span) -> Rounding? {
  funds = @prizes.price.mul_int(span.last).add(span.high)
  units = fixed_prizes.coarse_units(@prizes.payouts_missing([]), funds)
  at = try units.find_where(unit => not span.has_tried(unit))
  Rounding { unit: units[at], is_finest: at == units.size - 1 }
}

fn Search.count_rounded(
  edit self,
  span: Span,
  rounding: Rounding,
  edit effort: Effort,
) -> List<Span> {
  proved require @holds(span)
  claim @follows(old self) and @accounts_for(span.first, span.last, result)

  bits = if rounding.is_finest { @fine_bits } else { @coarse_bits }
  smaller = @counter(@prizes.rounded(rounding.unit, :floor), span, span.high, bits)
  larger = @counter(@prizes.rounded(rounding.unit, :ceiling), span, span.high, bits)
  var gauge = @gauge(span, :rounded(smaller, larger))
  whole = @with_tighter_bound(span, span.high, edit gauge, edit effort)
  last = @with_tighter_bound(whole.last_alone(), span.high, edit gauge, edit effort)
  @raise_peak(last, edit gauge, edit effort)

  // The span comes back to this unit with more bits.
  if gauge.was_vague and not effort.is_spent() {
    if rounding.is_finest { @fine_bits *= 2 } else { @coarse_bits *= 2 }
    return [whole]
  }

  // Cutting the span is no help once the rounding hides more than its takings vary.
  progress = Progress.rounded_to(rounding.unit)
  if @spread(span).compare(last.high.sub(@peak.sum)) <= 0 { return [Span { ..whole, progress }] }
  @bound_all_but_last(whole, span.high, edit gauge, edit effort) + [Span { ..last, progress }]
}

fn Search.count_exactly(edit self, span: Span, edit effort: Effort) -> List<Span> {
  proved require @holds(span)
  claim @follows(old self) and @accounts_for(span.first, span.last, result)

  // The span's bound may be far above its need, so the count goes only some way past the peak.
  reach = lesser(span.high, @peak.sum.shl(1).add(@prizes.price.mul_int(span.last).shr(2)))

  var gauge = @gauge(span, :counting(@counter(@prizes, span, reach, @fine_bits)))
  if @settle_last(span, reach, edit gauge, edit effort) is some(pieces) { return pieces }

  // The count either stopped short of the need, or was too rough to find it.
  if @peak.sum.compare(reach) <= 0 and not effort.is_spent() { @fine_bits *= 2 }
  [span]
}

// Shows that the span's last number of entries needs no more than the peak, which it raises if it
// has to, and returns pieces for the others. Returns none if the gauge can't show that.
fn Search.settle_last(
  edit self,
  span: Span,
  reach: Integer,
  edit gauge: Gauge,
  edit effort: Effort,
) -> List<Span>? {
  proved require @holds(span), @suits(gauge, span)
  claim @follows(old self)
  claim if result is some(pieces) { @accounts_for(span.first, span.last, pieces) }

  last = @with_tighter_bound(span.last_alone(), reach, edit gauge, edit effort)
  @raise_peak(last, edit gauge, edit effort)
  if not @peak.outranks(last) { return none }

  proof @settles(last.first, last.last, last.high.value())
  @bound_all_but_last(span, reach, edit gauge, edit effort)
}

// Bounds all but the span's last number of entries, in pieces that get shorter toward it.
fn Search.bound_all_but_last(
  self,
  span: Span,
  reach: Integer,
  edit gauge: Gauge,
  edit effort: Effort,
) -> List<Span> {
  proved require @holds(span), @suits(gauge, span)
  claim @accounts_for(span.first, span.last - 1, result)

  var pieces = List<Span>(), first = span.first
  while first < span.last {
    invariant @accounts_for(span.first, first - 1, pieces)

    rest = @with_tighter_bound(Span { ..span, first }, reach, edit gauge, edit effort)
    proof @settles(rest.first, rest.last, rest.high.value())
    if @peak.outranks(rest) { break }
    pieces.push(Span { ..rest, last: rest.middle() })
    first = rest.middle() + 1
  }

  pieces
}

// The same span, with as low a bound as the gauge can show. The gauge is close for reserves up to
// `reach` at the span's last number of entries, and may be no use above that, so it starts there.
fn Search.with_tighter_bound(
  self,
  span: Span,
  reach: Integer,
  edit gauge: Gauge,
  edit effort: Effort,
) -> Span {
  proved require @holds(span), @suits(gauge, span)
  claim @holds(result) and result.first == span.first and result.last == span.last
  claim gauge.is_like(old gauge)

  if @peak.outranks(span) { return span }
  finding = Finding.enough_from(span.first)
  spread = @spread(span)
  start = lesser(span.high, reach.add(spread))
  if start.compare(span.high) != 0 and not gauge.shows(finding, start, edit effort) { return span }

  // Where the takings vary, the last few pennies aren't worth finding.
  slack = spread.shr(3)
  Span { ..span, high: gauge.nearest(finding, start, @peak.allows(span.first), slack, edit effort) }
}

// Makes the span's last number of entries the peak, if the gauge shows that it should be.
fn Search.raise_peak(edit self, span: Span, edit gauge: Gauge, edit effort: Effort) {
  proved require @holds(span), @suits(gauge, span)
  claim @follows(old self) and gauge.is_like(old gauge)

  allowed = @peak.allows(span.last)
  if span.high.compare(allowed) <= 0 { return }
  short = gauge.nearest(:too_small, allowed.sub_int(1), span.high.sub_int(1), zero, edit effort)
  if short.compare(allowed) >= 0 { @peak = Peak { sum: short.add_int(1), at: span.last } }
}

fn Search.gauge(self, span: Span, take method: Method) -> Gauge {
  proved require method.suits(@prizes, @risk, span.last)

  Gauge.new(@prizes, @risk, span.last, method)
}

// A counter for the span, and for reserves from the peak up to `reach`.
fn Search.counter(self, prizes: Prizes, span: Span, reach: Integer, bits: Size) -> Counter {
  first = least_funds(prizes, span.first, span.last, @peak.sum.sub_int(1))
  Counter.new(prizes, span.last, first, prizes.funds(span.last, reach), bits)
}

// How much the takings vary in the span.
fn Search.spread(self, span: Span) -> Integer { @prizes.price.mul_int(span.last - span.first) }
