// What the chance of a shortfall and the chance of running short have in common: the form of the
// answer, and the order in which their bounds are narrowed.
import big { Integer }
import ./bounds { Bounds }
import ./effort { Effort }
import ./fraction { Fraction }
import ./ratio { Ratio }

// What has been found out about a chance.
pub type Chance = impossible | certain | possible(Bounds)

// Whether the exact chance could be this one.
pub spec fn Chance.allows(self, exact: Ratio) -> Bool {
  exact.bottom > 0 and match self {
    :impossible => exact.top == 0
    :certain => exact.top == exact.bottom
    :possible(known) => known.hold(exact)
  }
}

pub fn Chance.bounds(self) -> Bounds {
  claim every exact: Ratio { result.hold(exact) == @allows(exact) }

  match self {
    :impossible => Bounds.exact(Fraction.of_ints(0, 1))
    :certain => Bounds.exact(Fraction.of_ints(1, 1))
    :possible(known) => known
  }
}

// One count of a chance. Prizes that are rounded to a large unit have far fewer totals to count.
// The exact prizes give the exact chance, once the count keeps enough bits.
pub type Pass = rounded(unit: Integer) | exact(bits: Size)

// Narrows the bounds until they're close enough, or the effort is spent. The cheapest passes go
// first: one for each of the units, and then exact ones that double the bits each time.
pub fn narrow(
  take quick: Bounds,
  units: [Integer],
  edit effort: Effort,
  is_close_enough: fn(Bounds) -> Bool,
  count: fn(Pass, edit Effort) -> Bounds,
) -> Bounds {
  var known = quick
  for unit in units {
    if is_close_enough(known) or effort.is_spent() { return known }
    known = known.narrowed(count(:rounded(unit), edit effort))
  }

  var bits: Size = bounds.first_bits
  loop {
    if is_close_enough(known) or effort.is_spent() { return known }
    known = known.narrowed(count(:exact(bits), edit effort))
    bits *= 2
  }
}
