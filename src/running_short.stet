// The chance of running short, which is when all the prizes come to more than the takings plus the
// reserve.
import big { Integer }
import ./bounds { Bounds }
import ./budget { EntryCount }
import ./counter { Counter }
import ./effort { Effort }
import ./extremes
import ./prizes { Prizes, whole_pennies }
import ./rough
import ./shortfall

pub type Chance = impossible | certain | bounded(Bounds)

// Narrows the bounds on the chance until they're close enough, or the effort is spent.
pub fn chance(
  prizes: Prizes,
  entries: EntryCount,
  reserve: Integer,
  edit effort: Effort,
  is_close_enough: fn(Bounds) -> Bool,
) -> Chance {
  funds = prizes.funds(entries, reserve)
  if extremes.must_exceed(prizes, entries, funds) { return :certain }
  if not extremes.may_exceed(prizes, entries, entries, funds, edit effort) { return :impossible }

  var known = rough.chance_above(prizes, entries, entries, funds, edit effort)

  // Prizes that are multiples of a large unit have far fewer totals to count.
  for unit in shortfall.coarse_units(prizes.payouts_missing([]), whole_pennies(funds)) {
    if is_close_enough(known) or effort.is_spent() { return :bounded(known) }
    known = known.narrowed(counted_in_units(prizes, entries, funds, unit, edit effort))
  }

  var bits: Size = bounds.first_bits
  loop {
    if is_close_enough(known) or effort.is_spent() { return :bounded(known) }
    known = known.narrowed(counted(prizes, entries, funds, bits, edit effort))
    bits *= 2
  }
}

fn counted(
  prizes: Prizes,
  entries: EntryCount,
  funds: Integer,
  bits: Size,
  edit effort: Effort,
) -> Bounds {
  var counter = Counter.new(prizes, entries, funds, funds, bits), share = effort.share()
  chance = counter.chance_above(entries, funds, edit share)
  effort.pay_for(share)
  chance
}

// Smaller prizes can only make running short less likely, and larger ones more.
fn counted_in_units(
  prizes: Prizes,
  entries: EntryCount,
  funds: Integer,
  unit: Integer,
  edit effort: Effort,
) -> Bounds {
  (smaller, larger) = (prizes.rounded(unit, :floor), prizes.rounded(unit, :ceiling))
  low = counted(smaller, entries, funds, bounds.first_bits, edit effort).low
  high = counted(larger, entries, funds, bounds.first_bits, edit effort).high
  Bounds { low, high }
}
