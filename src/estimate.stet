// A count of which only the leading bits are kept, along with how far off those may be. Nothing is
// dropped from a count that fits in the given number of bits, so with enough of them it's exact.
import big { Integer }
import ./bounds { Bounds }
import ./counting { one }
import ./fraction { Fraction, divided }
import ./ratio { Ratio }

pub spec data Count { value: Int }

// Only proofs know the exact count.
pub type Estimate { low: Integer, high: Integer, shift: i128, count: ProofOnly<Count> }
  claim @shift >= 0
  claim @low.value() * two_to(@shift) <= @count.value <= @high.value() * two_to(@shift)

spec fn two_to(exponent: Int) -> Int { big.power(2, exponent) }

pub spec fn Estimate.value(self) -> Int { @count.value }

pub fn Estimate.exact(count: Integer) -> Estimate {
  claim result.value() == count.value()

  Estimate { low: count, high: count, shift: 0, count: proof_only(Count { value: count.value() }) }
}

pub fn Estimate.power(base: Integer, exponent: Int, bits: Size) -> Estimate {
  require not base.negative, exponent >= 0
  claim result.value() == big.power(base.value(), exponent) and result.low.value() >= 0

  if exponent == 0 { return Estimate.exact(one) }
  half = Estimate.power(base, exponent / 2, bits)

  proof big.exponents_add(2, half.shift, half.shift)
  proof big.exponents_add(base.value(), exponent / 2, exponent / 2)
  proof squares_grow(half.low.value() * two_to(half.shift), half.value())
  proof squares_grow(half.value(), half.high.value() * two_to(half.shift))
  squared = Estimate {
    low: half.low.mul(half.low),
    high: half.high.mul(half.high),
    shift: 2 * half.shift,
    count: proof_only(Count { value: half.value() * half.value() }),
  }

  whole = if exponent % 2 == 1 { squared.times(base) } else { squared }
  whole.shortened(bits)
}

proof fn squares_grow(smaller: Int, larger: Int) {
  require 0 <= smaller <= larger
  claim smaller * smaller <= larger * larger
}

pub fn Estimate.is_surely_zero(self) -> Bool {
  claim if result { @value() == 0 }

  @low.is_zero() and @high.is_zero()
}

pub fn Estimate.times(self, factor: Integer) -> Estimate {
  claim result.value() == @value() * factor.value()

  count: ProofOnly<Count> = proof_only(Count { value: @value() * factor.value() })
  if factor.negative {
    Estimate { low: @high.mul(factor), high: @low.mul(factor), shift: @shift, count }
  } else {
    Estimate { low: @low.mul(factor), high: @high.mul(factor), shift: @shift, count }
  }
}

pub fn Estimate.add(self, other: Estimate) -> Estimate {
  claim result.value() == @value() + other.value()

  if @shift < other.shift { return @coarsened(other.shift).add(other) }
  if @shift > other.shift { return @add(other.coarsened(@shift)) }
  Estimate {
    low: @low.add(other.low),
    high: @high.add(other.high),
    shift: @shift,
    count: proof_only(Count { value: @value() + other.value() }),
  }
}

pub fn Estimate.sub(self, other: Estimate) -> Estimate {
  claim result.value() == @value() - other.value()

  count: ProofOnly<Count> = proof_only(Count { value: -other.value() })
  @add(Estimate { low: other.high.neg(), high: other.low.neg(), shift: other.shift, count })
}

pub fn Estimate.is_surely_at_most(self, other: Estimate) -> Bool {
  not other.sub(self).low.negative
}

// A count of which it's only known that it lies between two others.
pub fn Estimate.between(least: Estimate, most: Estimate, count: ProofOnly<Count>) -> Estimate {
  proved require least.value() <= count.value <= most.value()
  claim result.value() == count.value

  shift = max(least.shift, most.shift)
  Estimate { low: least.coarsened(shift).low, high: most.coarsened(shift).high, shift, count }
}

pub fn Estimate.divided_by(self, divisor: Integer) -> Estimate {
  require divisor.sign() > 0
  claim result.value() == @value().floor_div(divisor.value())

  low = divided(@low, divisor, :floor)
  high = divided(@high, divisor, :ceiling)
  spec quotient = @value().floor_div(divisor.value())
  prove low.value() * two_to(@shift) * divisor.value() <= @value()
  prove @value() <= high.value() * two_to(@shift) * divisor.value()
  Estimate { low, high, shift: @shift, count: proof_only(Count { value: quotient }) }
}

// A count whose share of this one is within the bounds.
pub fn Estimate.part(self, share: Bounds, count: ProofOnly<Count>) -> Estimate {
  proved require share.hold(Ratio { top: count.value, bottom: @value() })
  claim result.value() == count.value

  least = @times(share.low.top).divided_by(share.low.bottom)
  most = @times(share.high.top).divided_by(share.high.bottom)
  Estimate.between(least, most, count)
}

// Drops whole words, so that neighboring counts mostly have the same shift and add up cheaply.
pub fn Estimate.shortened(take self, bits: Size) -> Estimate {
  claim result.value() == (old self).value()
  claim if (old self).low.value() >= 0 { result.low.value() >= 0 }

  spare_words = (@bit_length() - bits) / 64
  if spare_words <= 0 { self } else { @coarsened(@shift + 64 * spare_words) }
}

fn Estimate.bit_length(self) -> Int {
  max(@low.magnitude.bit_length(), @high.magnitude.bit_length())
}

// The same count at a larger shift, with both ends rounded outward.
fn Estimate.coarsened(self, shift: i128) -> Estimate {
  require shift >= @shift
  claim result.value() == @value() and result.shift == shift
  claim if @low.value() >= 0 { result.low.value() >= 0 }

  // Dropping more bits than there are gives the same result as dropping them all.
  length = @bit_length()
  dropped = Size(min(shift - @shift, i128(length)))
  low = @low.shr(dropped)
  minus_high = @high.neg().shr(dropped)

  proof big.power_of_two_is_monotonic(big.bit_size(@low.magnitude.value()), length)
  proof big.power_of_two_is_monotonic(big.bit_size(@high.magnitude.value()), length)
  proof shifting_rounds_down(@low.value(), low.value(), dropped, @shift, shift)
  proof shifting_rounds_down(-@high.value(), minus_high.value(), dropped, @shift, shift)
  Estimate { low, high: minus_high.neg(), shift, count: @count }
}

proof fn shifting_rounds_down(number: Int, kept: Int, dropped: Int, from: Int, to: Int) {
  require from >= 0, 0 <= dropped <= to - from
  require kept * two_to(dropped) <= number
  require dropped == to - from or number < two_to(dropped)
  claim kept * two_to(to) <= number * two_to(from)
}

// Bounds on this count as a share of `whole`, of which it has to be a part.
pub fn Estimate.share_of(self, whole: Estimate) -> Bounds {
  claim if 0 <= @value() <= whole.value() and whole.value() > 0 {
    result.hold(Ratio { top: @value(), bottom: whole.value() })
  }

  shift = max(@shift, whole.shift)
  top = @coarsened(shift)
  bottom = whole.coarsened(shift)
  proof shares_keep_order(
    top.low.value(),
    top.high.value(),
    bottom.low.value(),
    bottom.high.value(),
    two_to(shift),
    @value(),
    whole.value(),
  )
  Bounds {
    low: if top.low.sign() > 0 {
      Fraction { top: top.low, bottom: bottom.high }
    } else {
      Fraction.of_ints(0, 1)
    },
    high: if top.high.compare(bottom.low) < 0 {
      Fraction { top: top.high, bottom: bottom.low }
    } else {
      Fraction.of_ints(1, 1)
    },
  }
}

proof fn shares_keep_order(
  top_low: Int,
  top_high: Int,
  bottom_low: Int,
  bottom_high: Int,
  scale: Int,
  top: Int,
  bottom: Int,
) {
  require scale > 0,
    top_low * scale <= top <= top_high * scale,
    bottom_low * scale <= bottom <= bottom_high * scale
  claim if top >= 0 and top_low > 0 and bottom > 0 { top_low * bottom <= top * bottom_high }
  claim if top >= 0 and top_high < bottom_low { top * bottom_low <= top_high * bottom }
}
