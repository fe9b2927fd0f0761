// Fractions as claims speak of them, with the school rules for their arithmetic and their order.
// None of this runs. Every bottom is above 0.
import big { power }

pub spec data Ratio { top: Int, bottom: Int }

pub spec fn Ratio.plus(self, other: Ratio) -> Ratio {
  Ratio { top: @top * other.bottom + other.top * @bottom, bottom: @bottom * other.bottom }
}

pub spec fn Ratio.times(self, other: Ratio) -> Ratio {
  Ratio { top: @top * other.top, bottom: @bottom * other.bottom }
}

pub spec fn Ratio.minus(self, other: Ratio) -> Ratio { @plus(Ratio { ..other, top: -other.top }) }

pub spec fn Ratio.inverse(self) -> Ratio { Ratio { top: @bottom, bottom: @top } }

pub spec fn Ratio.from_one(self) -> Ratio { Ratio { top: @bottom - @top, bottom: @bottom } }

pub spec fn Ratio.to_the(self, exponent: Int) -> Ratio {
  Ratio { top: power(@top, exponent), bottom: power(@bottom, exponent) }
}

pub spec fn Ratio.at_most(self, other: Ratio) -> Bool { @top * other.bottom <= other.top * @bottom }

pub proof fn order_is_transitive(a: Ratio, b: Ratio, c: Ratio) {
  require a.bottom > 0, b.bottom > 0, c.bottom > 0
  claim if a.at_most(b) and b.at_most(c) { a.at_most(c) }
}

pub proof fn sums_keep_order(a: Ratio, b: Ratio, c: Ratio, d: Ratio) {
  require a.bottom > 0, b.bottom > 0, c.bottom > 0, d.bottom > 0
  require a.at_most(b), c.at_most(d)
  claim a.plus(c).at_most(b.plus(d))
}

pub proof fn subtracting_keeps_order(a: Ratio, b: Ratio, c: Ratio) {
  require c.bottom > 0
  claim if a.at_most(b) {
    a.minus(c).at_most(b.minus(c)) and c.minus(b).at_most(c.minus(a))
  }
}

pub proof fn scaling_keeps_order(a: Ratio, b: Ratio, factor: Ratio) {
  require a.at_most(b), factor.top >= 0, factor.bottom > 0
  claim a.times(factor).at_most(b.times(factor))
}

pub proof fn from_one_reverses_order(a: Ratio, b: Ratio) {
  claim a.at_most(b) == b.from_one().at_most(a.from_one())
}

pub proof fn squares_keep_order(a: Ratio, b: Ratio) {
  require a.at_most(b), a.top >= 0, b.bottom > 0
  claim a.times(a).at_most(b.times(b))
}

pub proof fn power_by_squaring(base: Ratio, exponent: Int) {
  require exponent >= 0

  spec half = base.to_the(exponent / 2)
  claim base.to_the(exponent)
    == if exponent % 2 == 1 { half.times(half).times(base) } else { half.times(half) }

  big.exponents_add(base.top, exponent / 2, exponent / 2)
  big.exponents_add(base.bottom, exponent / 2, exponent / 2)
}

pub proof fn powers_of_zero_and_one(exponent: Int) {
  require exponent >= 1
  claim power(0, exponent) == 0 and power(1, exponent) == 1
}
