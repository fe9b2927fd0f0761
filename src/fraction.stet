// Exact fractions of any size.
import big { Integer }
import ./counting { one }
import ./ratio { Ratio }

// It needn't be in its lowest terms, so compare values with `is_at_most` and not with `==`.
pub data Fraction { top: Integer, bottom: Integer } where bottom.sign() > 0

pub spec fn Fraction.value(self) -> Ratio {
  claim result.bottom > 0

  Ratio { top: @top.value(), bottom: @bottom.value() }
}

pub fn Fraction.whole(take number: Integer) -> Fraction { Fraction { top: number, bottom: one } }

pub fn Fraction.of_ints(top: Int, bottom: Int) -> Fraction {
  Fraction { top: Integer.from_int(top), bottom: Integer.from_int(bottom) }
}

pub fn Fraction.add(self, other: Fraction) -> Fraction {
  claim result.value() == @value().plus(other.value())

  Fraction {
    top: @top.mul(other.bottom).add(other.top.mul(@bottom)),
    bottom: @bottom.mul(other.bottom),
  }
}

pub fn Fraction.sub(self, other: Fraction) -> Fraction {
  claim result.value() == @value().minus(other.value())

  @add(Fraction { top: other.top.neg(), bottom: other.bottom })
}

pub fn Fraction.mul(self, other: Fraction) -> Fraction {
  claim result.value() == @value().times(other.value())

  Fraction { top: @top.mul(other.top), bottom: @bottom.mul(other.bottom) }
}

// One minus this fraction.
pub fn Fraction.complement(self) -> Fraction {
  claim result.value() == @value().from_one()

  Fraction { top: @bottom.sub(@top), bottom: @bottom }
}

// One divided by this fraction, which has to be above 0.
pub fn Fraction.inverse(self) -> Fraction { Fraction { top: @bottom, bottom: @top } }

pub fn Fraction.is_at_most(self, other: Fraction) -> Bool {
  claim result == @value().at_most(other.value())

  @top.mul(other.bottom).compare(other.top.mul(@bottom)) <= 0
}

pub fn Fraction.in_lowest_terms(self) -> Fraction {
  common = @top.magnitude.gcd(@bottom.magnitude).to_integer()
  Fraction { top: divided(@top, common, :floor), bottom: divided(@bottom, common, :floor) }
}

// The value in units of the last of so many decimal places.
pub fn Fraction.rounded(self, places: Size, rounding: Round) -> Integer {
  claim big.is_rounded_quotient(
    result.value(),
    @top.value() * big.power(10, places),
    @bottom.value(),
    rounding,
  )

  divided(@top.mul(Integer.from_int(10).pow(places)), @bottom, rounding)
}

pub fn divided(dividend: Integer, divisor: Integer, rounding: Round) -> Integer {
  require divisor.sign() > 0
  claim big.is_rounded_quotient(result.value(), dividend.value(), divisor.value(), rounding)

  dividend.div_rounded(divisor, rounding) else panic("the divisor is above 0")
}

test "arithmetic is exact" {
  half = Fraction.of_ints(2, 4)
  third = Fraction.of_ints(1, 3)
  expect half.add(third).in_lowest_terms() == Fraction.of_ints(5, 6)
  expect third.sub(half).in_lowest_terms() == Fraction.of_ints(-1, 6)
  expect half.mul(third.inverse()).in_lowest_terms() == Fraction.of_ints(3, 2)
  expect half.sub(half).in_lowest_terms() == Fraction.of_ints(0, 1)
  expect half.is_at_most(Fraction.of_ints(1, 2)) and not half.is_at_most(third)
}
