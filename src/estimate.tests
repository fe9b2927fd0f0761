fn Estimate.holds(self, count: Integer) -> Bool {
  @low.shl(Size(@shift)).compare(count) <= 0 and count.compare(@high.shl(Size(@shift))) <= 0
}

type Step = add(base: u8, exponent: u8) | sub(u64) | times(i32) | multiply_and_divide(u32)

test "an estimate always holds the exact count" (steps: List<Step>, bits: u8) {
  var count = one, estimate = Estimate.exact(one)
  for step in steps {
    match step {
      :add(base, exponent) => {
        count = count.add(Integer.from_int(base).pow(exponent))
        estimate = estimate.add(Estimate.power(Integer.from_int(base), exponent, bits))
      }
      :sub(number) => {
        taken = big.Nat.from_u64(number).to_integer()
        count = count.sub(taken)
        estimate = estimate.sub(Estimate.exact(taken).shortened(bits))
      }
      :times(factor) => {
        count = count.mul_int(factor)
        estimate = estimate.times(Integer.from_int(factor)).shortened(bits)
      }
      :multiply_and_divide(number) => {
        factor = Integer.from_int(Int(number) + 1)
        estimate = estimate.times(factor).shortened(bits).divided_by(factor)
      }
    }

    expect estimate.holds(count)
  }
}

test "a share is within its bounds, and exact with enough bits" (part: u8, rest: u8, exponent: u8) {
  top = Integer.from_int(part)
  bottom = top.add_int(Int(rest) + 1)
  exact = Fraction { top: top.pow(exponent), bottom: bottom.pow(exponent) }
  for bits in [1, 64, 4096] {
    share = Estimate.power(top, exponent, bits).share_of(Estimate.power(bottom, exponent, bits))
    expect share.low.is_at_most(exact) and exact.is_at_most(share.high)
    if bits == 4096 { expect share.high.is_at_most(share.low) }
  }
}
