// A count of which only the leading bits are kept, along with how far off those may be. Nothing is
// dropped from a count that fits in the given number of bits, so with enough of them it's exact.
import big { Integer }
import ./bounds { Bounds }
import ./counting { one }
import ./fraction { Fraction, divided }

// The count is at least low * 2^shift, and at most high * 2^shift.
pub type Estimate { low: Integer, high: Integer, shift: i128 }

pub fn Estimate.exact(count: Integer) -> Estimate { Estimate { low: count, high: count, shift: 0 } }

// `base` mustn't be negative.
pub fn Estimate.power(base: Integer, exponent: Int, bits: Size) -> Estimate {
  if exponent == 0 { return Estimate.exact(one) }
  half = Estimate.power(base, exponent / 2, bits)
  squared = Estimate {
    low: half.low.mul(half.low),
    high: half.high.mul(half.high),
    shift: 2 * half.shift,
  }

  whole = if exponent % 2 == 1 { squared.times(base) } else { squared }
  whole.shortened(bits)
}

pub fn Estimate.is_surely_zero(self) -> Bool { @low.is_zero() and @high.is_zero() }

pub fn Estimate.times(self, factor: Integer) -> Estimate {
  if factor.negative {
    Estimate { low: @high.mul(factor), high: @low.mul(factor), shift: @shift }
  } else {
    Estimate { low: @low.mul(factor), high: @high.mul(factor), shift: @shift }
  }
}

pub fn Estimate.add(self, other: Estimate) -> Estimate {
  if @shift < other.shift { return @coarsened(other.shift).add(other) }
  if @shift > other.shift { return @add(other.coarsened(@shift)) }
  Estimate { low: @low.add(other.low), high: @high.add(other.high), shift: @shift }
}

pub fn Estimate.divided_by(self, divisor: Integer) -> Estimate {
  Estimate {
    low: divided(@low, divisor, :floor),
    high: divided(@high, divisor, :ceiling),
    shift: @shift,
  }
}

// Drops whole words, so that neighboring counts mostly have the same shift and add up cheaply.
pub fn Estimate.shortened(take self, bits: Size) -> Estimate {
  spare_words = (@bit_length() - bits) / 64
  if spare_words <= 0 { self } else { @coarsened(@shift + 64 * spare_words) }
}

fn Estimate.bit_length(self) -> Int {
  max(@low.magnitude.bit_length(), @high.magnitude.bit_length())
}

// The same count at a larger shift, with both ends rounded outward.
fn Estimate.coarsened(self, shift: i128) -> Estimate {
  // Dropping more bits than there are gives the same result as dropping them all.
  dropped = Size(min(shift - @shift, i128(@bit_length())))
  Estimate { low: @low.shr(dropped), high: @high.neg().shr(dropped).neg(), shift }
}

// Bounds on this count as a share of `whole`, of which it has to be a part.
pub fn Estimate.share_of(self, whole: Estimate) -> Bounds {
  shift = max(@shift, whole.shift)
  top = @coarsened(shift)
  bottom = whole.coarsened(shift)
  Bounds {
    low: if top.low.sign() > 0 {
      Fraction { top: top.low, bottom: bottom.high }
    } else {
      Fraction.of_ints(0, 1)
    },
    high: if top.high.compare(bottom.low) < 0 {
      Fraction { top: top.high, bottom: bottom.low }
    } else {
      Fraction.of_ints(1, 1)
    },
  }
}
