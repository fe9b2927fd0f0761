// A chance raised to the number of entries can have billions of digits. So it's held between two
// shorter exact fractions, which are narrowed until they agree on the question that was asked.
// With enough bits they are both the exact value, so even a tie is settled.
import big { Integer }
import ./counting { one }
import ./fraction { Fraction, divided }
import ./ratio { Ratio }

pub data Bounds { low: Fraction, high: Fraction }

pub spec fn Bounds.hold(self, exact: Ratio) -> Bool {
  exact.bottom > 0 and @low.value().at_most(exact) and exact.at_most(@high.value())
}

pub const first_bits = 128

pub fn Bounds.exact(value: Fraction) -> Bounds { Bounds { low: value, high: value } }

// What's known of a chance before any work is done.
pub fn Bounds.any_chance() -> Bounds {
  Bounds { low: Fraction.of_ints(0, 1), high: Fraction.of_ints(1, 1) }
}

// The closer of each end, from two bounds on the same value.
pub fn Bounds.narrowed(take self, other: Bounds) -> Bounds {
  claim every exact: Ratio {
    if (old self).hold(exact) and other.hold(exact) { result.hold(exact) }
  }

  Bounds {
    low: if @low.is_at_most(other.low) { other.low } else { @low },
    high: if @high.is_at_most(other.high) { @high } else { other.high },
  }
}

pub fn Bounds.add(self, other: Bounds) -> Bounds {
  Bounds { low: @low.add(other.low), high: @high.add(other.high) }
}

pub fn Bounds.minus(self, value: Fraction) -> Bounds {
  claim every exact: Ratio {
    if @hold(exact) { result.hold(exact.minus(value.value())) }
  } by {
    ratio.subtracting_keeps_order(@low.value(), exact, value.value())
    ratio.subtracting_keeps_order(exact, @high.value(), value.value())
  }

  Bounds { low: @low.sub(value), high: @high.sub(value) }
}

pub fn Bounds.subtracted_from(self, value: Fraction) -> Bounds {
  claim every exact: Ratio {
    if @hold(exact) { result.hold(value.value().minus(exact)) }
  } by {
    ratio.subtracting_keeps_order(@low.value(), exact, value.value())
    ratio.subtracting_keeps_order(exact, @high.value(), value.value())
  }

  Bounds { low: value.sub(@high), high: value.sub(@low) }
}

// Bounds on one minus the value.
pub fn Bounds.complement(self) -> Bounds {
  claim every exact: Ratio { result.hold(exact.from_one()) == @hold(exact) }

  Bounds { low: @high.complement(), high: @low.complement() }
}

// `factor` mustn't be negative.
pub fn Bounds.times(self, factor: Fraction) -> Bounds {
  claim every exact: Ratio {
    if @hold(exact) and not factor.top.negative { result.hold(exact.times(factor.value())) }
  } by {
    if @hold(exact) and not factor.top.negative {
      ratio.scaling_keeps_order(@low.value(), exact, factor.value())
    }
  }

  Bounds { low: @low.mul(factor), high: @high.mul(factor) }
}

pub fn power(base: Fraction, exponent: Integer, bits: Size) -> Bounds {
  require not base.top.negative, not exponent.negative
  claim result.hold(base.value().to_the(exponent.value())) and result.low.top.value() >= 0

  if exponent.is_zero() { return Bounds.exact(Fraction.whole(one)) }
  half = power(base, exponent.shr(1), bits)
  squared = Bounds { low: half.low.mul(half.low), high: half.high.mul(half.high) }
  whole = if exponent.magnitude.is_odd() { squared.times(base) } else { squared }

  spec exact_half = base.value().to_the(exponent.value() / 2)
  spec exact = base.value().to_the(exponent.value())
  prove whole.hold(exact) by {
    ratio.squares_keep_order(exact_half, half.high.value())
    ratio.scaling_keeps_order(
      half.low.value().times(half.low.value()),
      exact_half.times(exact_half),
      base.value(),
    )
    ratio.power_by_squaring(base.value(), exponent.value())
  }

  low = shortened(whole.low, bits, :floor)
  high = shortened(whole.high, bits, :ceiling)
  Bounds { low, high }
}

// Rounds to so many binary places, unless the fraction is already that short.
pub fn shortened(value: Fraction, bits: Size, rounding: Round) -> Fraction {
  claim if rounding == :floor { result.value().at_most(value.value()) }
  claim if rounding == :ceiling { value.value().at_most(result.value()) }
  claim if value.top.value() >= 0 { result.top.value() >= 0 }

  if value.bottom.magnitude.bit_length() <= bits { return value }
  bottom = one.shl(bits)
  Fraction { top: divided(value.top.mul(bottom), value.bottom, rounding), bottom }
}

// Returns what `answer` gives for the exact value, if the bounds are close enough to tell. `answer`
// has to be like rounding: if it's the same for two values, it's the same for all those in between.
pub fn Bounds.agreed<T: Equal + Owned>(self, answer: fn(Fraction) -> T) -> T? {
  for_low = answer(@low)
  if for_low == answer(@high) { for_low } else { none }
}

// Asks again with more and more bits, until the bounds are close enough to give an answer.
pub fn settle<T: Owned>(answer_at: fn(Size) -> T?) -> T {
  var bits: Size = first_bits
  loop {
    if answer_at(bits) is some(answer) { return answer }
    bits *= 2
  }
}

test "the bounds hold the power, and become exact" (top: u8, bottom: u8, exponent: u8, bits: u8) {
  base = Fraction.of_ints(top, Int(bottom) + 1)
  exact = Fraction { top: base.top.pow(exponent), bottom: base.bottom.pow(exponent) }
  rough = power(base, Integer.from_int(exponent), bits)
  expect rough.low.is_at_most(exact) and exact.is_at_most(rough.high)
  expect power(base, Integer.from_int(exponent), 4096) == Bounds.exact(exact)
}

test "a tie is settled" {
  third = Fraction.of_ints(1, 3)
  exact = Fraction { top: one, bottom: Integer.from_int(3).pow(1000) }
  expect settle(
    bits => power(third, Integer.from_int(1000), bits).agreed(it => it.is_at_most(exact))
  )
  expect settle(
    bits => power(third, Integer.from_int(1000), bits).agreed(it => exact.is_at_most(it))
  )
}
