// The chance of running short, which is when all the prizes come to more than the takings plus the
// reserve.
import big { Integer }
import ./bounds { Bounds }
import ./budget { EntryCount }
import ./counter { Counter }
import ./effort { Effort }
import ./extremes
import ./prizes { Prizes }
import ./rough

pub type Chance = impossible | certain | bounded(Bounds)

// Narrows the bounds on the chance until they're close enough, or the effort is spent.
pub fn chance(
  prizes: Prizes,
  entries: EntryCount,
  reserve: Integer,
  edit effort: Effort,
  is_close_enough: fn(Bounds) -> Bool,
) -> Chance {
  funds = prizes.funds(entries, reserve)
  if extremes.must_exceed(prizes, entries, funds) { return :certain }
  if not extremes.may_exceed(prizes, entries, entries, funds, edit effort) { return :impossible }

  var known = rough.chance_above(prizes, entries, entries, funds, edit effort)
  var bits: Size = bounds.first_bits
  loop {
    if is_close_enough(known) or effort.is_spent() { return :bounded(known) }
    var counter = Counter.new(prizes, entries, funds, funds, bits), share = effort.share()
    known = known.narrowed(counter.chance_above(entries, funds, edit share))
    effort.pay_for(share)
    bits *= 2
  }
}
