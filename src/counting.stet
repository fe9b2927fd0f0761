// Exact counts of the ways to choose balls. They soon outgrow an Int, so they're big integers.
import big { Integer }

pub const zero: Integer = Integer.from_int(0)
pub const one: Integer = Integer.from_int(1)

// The number of ways to choose k things out of n, by Pascal's triangle.
pub spec fn choose(n: Int, k: Int) -> Int {
  decreases n
  claim result >= 0
  claim (result > 0) == (0 <= k <= n)

  if k < 0 or k > n { 0 } else if k == 0 { 1 } else { choose(n - 1, k - 1) + choose(n - 1, k) }
}

pub fn binomial(n: Int, k: Int) -> Integer {
  claim result.value() == choose(n, k)

  if k < 0 or k > n { return zero }
  var ways = one
  for chosen in 0..min(k, n - k) {
    invariant ways.value() == choose(n, chosen)

    proof next_in_row(n, chosen)
    ways = ways.mul_int(n - chosen).div_rounded(Integer.from_int(chosen + 1), :floor)
      else panic("the divisor is at least 1")
  }

  proof row_is_symmetric(n, k)
  ways
}

proof fn next_in_row(n: Int, k: Int) {
  require k >= 0
  decreases n
  claim choose(n, k + 1) * (k + 1) == choose(n, k) * (n - k)

  if n > 0 {
    next_in_row(n - 1, k)
    if k > 0 { next_in_row(n - 1, k - 1) }
  }
}

proof fn row_is_symmetric(n: Int, k: Int) {
  decreases n
  claim choose(n, k) == choose(n, n - k)

  if n > 0 {
    row_is_symmetric(n - 1, k)
    row_is_symmetric(n - 1, k - 1)
  }
}

expect "{binomial(49, 6)}" == "13983816"
expect "{binomial(100, 50)}" == "100891344545564193334812497256"
expect binomial(0, 0) == one
expect binomial(5, 6) == zero
expect binomial(5, -1) == zero
expect binomial(Int.max_value(), Int.max_value() - 1) == Integer.from_int(Int.max_value())
