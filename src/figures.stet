// Writes numbers for people. This is the only module that rounds a result.
import big { Integer }
import ./bounds { Bounds }
import ./fraction { Fraction }

pub fn count(number: Integer) -> Text { "{number}".with_commas() }

pub fn exact(value: Fraction) -> Text {
  lowest = value.in_lowest_terms()
  if lowest.bottom.to_int() == 1 { return count(lowest.top) }
  "{count(lowest.top)}/{count(lowest.bottom)}"
}

pub fn decimal(value: Fraction, places: Size, rounding: Round) -> Text {
  with_point(value.rounded(places, rounding), places)
}

// Writes a sum of money in full, with any part of a penny. Its decimal digits have to end, as those
// of a percentage of the takings do.
pub fn exact_money(value: Fraction) -> Text {
  var places = 2
  while value.rounded(places, :floor) != value.rounded(places, :ceiling) { places += 1 }
  decimal(value, places, :floor)
}

// Like `decimal`, for a value that's known by its bounds. The result is that of the exact value.
pub fn settled_decimal(bounds_at: fn(Size) -> Bounds, places: Size, rounding: Round) -> Text {
  with_point(bounds.settle(bounds_at, value => value.rounded(places, rounding)), places)
}

// Keeps the whole part, and enough decimal places to show four significant digits.
pub fn significant(value: Fraction, rounding: Round) -> Text {
  if value.top.is_zero() { return "0" }
  var places = 0
  while value.rounded(places, :floor).compare(Integer.from_int(1000)) < 0 { places += 1 }
  decimal(value, places, rounding).without_trailing_zeros()
}

// A chance of harm that's neither 0 nor 1. Rounding means that it never looks smaller than it is.
pub fn risk(chance: Fraction) -> Text {
  if not Fraction.of_ints(1, 1_000_000_000).is_at_most(chance) { return "less than 1 in a billion" }
  if not chance.is_at_most(Fraction.of_ints(9999, 10_000)) { return "more than 99.99%" }
  percent = significant(chance.mul(Fraction.of_ints(100, 1)), :ceiling)
  "{percent}% (1 in {significant(chance.inverse(), :floor)})"
}

fn with_point(units: Integer, places: Size) -> Text {
  require units.sign() >= 0

  digits = "{units}".pad_start(places + 1, '0')
  point = digits.size - places
  whole = digits[..point].with_commas()
  if places == 0 { whole } else { "{whole}.{digits[point..]}" }
}

// Odds are rounded against the player: a win never looks likelier than it is, nor a loss rarer.
pub fn winning_odds(chance: Fraction) -> Text { odds(chance, :ceiling) }
pub fn losing_odds(chance: Fraction) -> Text { odds(chance, :floor) }

fn odds(chance: Fraction, rounding: Round) -> Text {
  if chance.top.is_zero() { return "never" }
  "1 in {decimal(chance.inverse(), 2, rounding)}"
}

expect exact(Fraction.of_ints(43, 601_304_088)) == "1/13,983,816"
expect exact(Fraction.of_ints(0, 7)) == "0"
expect decimal(Fraction.of_ints(1, 300), 2, :ceiling) == "0.01"
expect decimal(Fraction.of_ints(1, 300), 2, :floor) == "0.00"
expect decimal(Fraction.of_ints(12_345, 10), 0, :floor) == "1,234"
expect exact_money(Fraction.of_ints(1000, 1)) == "1,000.00"
expect exact_money(Fraction.of_ints(1, 8)) == "0.125"
expect significant(Fraction.of_ints(1, 3000), :ceiling) == "0.0003334"
expect significant(Fraction.of_ints(200_000, 3), :floor) == "66,666"
expect significant(Fraction.of_ints(5, 2), :floor) == "2.5"
expect winning_odds(Fraction.of_ints(0, 3)) == "never"
expect winning_odds(Fraction.of_ints(3, 3)) == "1 in 1.00"
expect winning_odds(Fraction.of_ints(99_999, 100_000)) == "1 in 1.01"
expect winning_odds(Fraction.of_ints(3, 10_000)) == "1 in 3,333.34"
expect losing_odds(Fraction.of_ints(99_999, 100_000)) == "1 in 1.00"
expect risk(Fraction.of_ints(1, 3)) == "33.34% (1 in 3)"
expect risk(Fraction.of_ints(3, 10_000)) == "0.03% (1 in 3,333)"
expect risk(Fraction.of_ints(1, 1_000_000_001)) == "less than 1 in a billion"
expect risk(Fraction.of_ints(99_991, 100_000)) == "more than 99.99%"
