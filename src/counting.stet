// Exact counts of the ways to choose balls. They soon outgrow an Int, so they're big integers, and
// a few helpers for those are here too.
import big { Integer }

pub const zero: Integer = Integer.from_int(0)
pub const one: Integer = Integer.from_int(1)

// The number of ways to choose k things out of n, by Pascal's triangle.
pub spec fn choose(n: Int, k: Int) -> Int {
  decreases n
  claim result >= 0
  claim (result > 0) == (0 <= k <= n)

  if k < 0 or k > n { 0 } else if k == 0 { 1 } else { choose(n - 1, k - 1) + choose(n - 1, k) }
}

pub spec fn product(factors: [Int]) -> Int {
  last = factors.last() else return 1
  product(factors[..factors.size - 1]) * last
}

pub fn binomial(n: Int, k: Int) -> Integer {
  claim result.value() == choose(n, k)

  if k < 0 or k > n { return zero }
  var ways = one
  for chosen in 0..min(k, n - k) {
    invariant ways.value() == choose(n, chosen)

    proof next_in_row(n, chosen)
    ways = ways.mul_int(n - chosen).div_rounded(Integer.from_int(chosen + 1), :floor)
      else panic("the divisor is at least 1")
  }

  proof row_is_symmetric(n, k)
  ways
}

proof fn next_in_row(n: Int, k: Int) {
  require k >= 0
  decreases n
  claim choose(n, k + 1) * (k + 1) == choose(n, k) * (n - k)

  if n > 0 {
    next_in_row(n - 1, k)
    if k > 0 { next_in_row(n - 1, k - 1) }
  }
}

proof fn row_is_symmetric(n: Int, k: Int) {
  decreases n
  claim choose(n, k) == choose(n, n - k)

  if n > 0 {
    row_is_symmetric(n - 1, k)
    row_is_symmetric(n - 1, k - 1)
  }
}

// The ways to take k things from groups of a and b, with fewer than `limit` from the first group.
pub spec fn split_choices(a: Int, b: Int, k: Int, limit: Int) -> Int {
  decreases limit

  if limit <= 0 { return 0 }
  split_choices(a, b, k, limit - 1) + choose(a, limit - 1) * choose(b, k - (limit - 1))
}

// Vandermonde's identity: the ways to split a choice between two groups add up to all the choices.
pub proof fn vandermonde(a: Int, b: Int, k: Int, limit: Int) {
  require a >= 0, b >= 0, limit > min(a, k)
  decreases a
  claim split_choices(a, b, k, limit) == choose(a + b, k)

  if a == 0 {
    empty_first_group(b, k, limit)
  } else {
    one_more_in_first_group(a, b, k, limit)
    vandermonde(a - 1, b, k, limit)
    vandermonde(a - 1, b, k - 1, limit - 1)
  }
}

proof fn empty_first_group(b: Int, k: Int, limit: Int) {
  decreases limit
  claim split_choices(0, b, k, limit) == if limit > 0 { choose(b, k) } else { 0 }

  if limit > 0 { empty_first_group(b, k, limit - 1) }
}

proof fn one_more_in_first_group(a: Int, b: Int, k: Int, limit: Int) {
  require a >= 1
  decreases limit
  claim split_choices(a, b, k, limit)
    == split_choices(a - 1, b, k, limit) + split_choices(a - 1, b, k - 1, limit - 1)

  if limit > 0 { one_more_in_first_group(a, b, k, limit - 1) }
}

pub fn lesser(a: Integer, b: Integer) -> Integer {
  if a.compare(b) <= 0 { a } else { b }
}

pub fn greater(a: Integer, b: Integer) -> Integer {
  if a.compare(b) >= 0 { a } else { b }
}

expect "{binomial(49, 6)}" == "13983816"
expect "{binomial(100, 50)}" == "100891344545564193334812497256"
expect binomial(0, 0) == one
expect binomial(5, 6) == zero
expect binomial(5, -1) == zero
expect binomial(Int.max_value(), Int.max_value() - 1) == Integer.from_int(Int.max_value())
