// Writes numbers for people. This is the only module that rounds a result.
part proofs/figures

import big { Integer }
import ./bounds { Bounds }
import ./fraction { Fraction }
import ./ratio { Ratio }

// A rounded number, in units of the last of its decimal places.
pub data Figure { units: Integer, places: Size }

pub spec fn Figure.value(self) -> Ratio {
  claim result.bottom > 0

  Ratio { top: @units.value(), bottom: big.power(10, @places) }
}

// Whether it's less than one unit from the exact value, and on the side that `rounding` names.
pub spec fn Figure.is_rounded(self, exact: Ratio, rounding: Round) -> Bool {
  big.is_rounded_quotient(
    @units.value(),
    exact.top * big.power(10, @places),
    exact.bottom,
    rounding,
  )
}

fn Figure.of(value: Fraction, places: Size, rounding: Round) -> Figure {
  claim result.is_rounded(value.value(), rounding) and result.places == places

  Figure { units: value.rounded(places, rounding), places }
}

pub fn Figure.text(self) -> Text {
  require @units.sign() >= 0

  digits = "{@units}".pad_start(@places + 1, '0')
  point = digits.size - @places
  whole = digits[..point].with_commas()
  if @places == 0 { whole } else { "{whole}.{digits[point..]}" }
}

pub fn count(number: Integer) -> Text { "{number}".with_commas() }

pub fn exact(value: Fraction) -> Text {
  lowest = value.in_lowest_terms()
  if lowest.bottom.to_int() == 1 { return count(lowest.top) }
  "{count(lowest.top)}/{count(lowest.bottom)}"
}

pub fn decimal(value: Fraction, places: Size, rounding: Round) -> Text {
  Figure.of(value, places, rounding).text()
}

// Writes a sum of money in full, with any part of a penny. Its decimal digits have to end, as those
// of a percentage of the takings do.
pub fn exact_money(value: Fraction) -> Text {
  var places = 2
  while value.rounded(places, :floor) != value.rounded(places, :ceiling) { places += 1 }
  decimal(value, places, :floor)
}

// Rounds a value that's known by its bounds to two places. The result is that of the exact value.
pub fn settled(bounds_at: fn(Size) -> Bounds, rounding: Round) -> Figure {
  bounds.settle(bits => agreed_figure(bounds_at(bits), rounding))
}

fn agreed_figure(close: Bounds, rounding: Round) -> Figure? {
  claim if result is some(figure) and rounding is :floor | :ceiling {
    figure.places == 2 and every value: Ratio {
      if close.hold(value) { figure.is_rounded(value, rounding) }
    }
  }

  close.agreed(value => Figure.of(value, 2, rounding))
}

pub fn significant(value: Fraction, rounding: Round) -> Text {
  four_digits(value, rounding).short_text()
}

fn Figure.short_text(self) -> Text { @text().without_trailing_zeros() }

// Keeps the whole part, and enough decimal places to show four significant digits.
fn four_digits(value: Fraction, rounding: Round) -> Figure {
  claim result.is_rounded(value.value(), rounding)
  claim value.top.is_zero() or result.units.value() >= 1000
  claim value.top.is_zero()
    or 1000 * value.bottom.value() <= value.top.value() * big.power(10, result.places)

  if value.top.is_zero() { return Figure.of(value, 0, rounding) }
  var places = 0
  while value.rounded(places, :floor).compare(Integer.from_int(1000)) < 0 { places += 1 }
  Figure.of(value, places, rounding)
}

// A chance of harm that's neither 0 nor 1.
pub type ChanceFigure = tiny | near_certain | about(percent: Figure, one_in: Figure)

// Whether what it says is true of this chance. A figure never makes the chance look smaller, and
// is never rounded up to 100%.
pub spec fn ChanceFigure.describes(self, chance: Ratio) -> Bool {
  match self {
    :tiny => not Ratio { top: 1, bottom: 1_000_000_000 }.at_most(chance)
    :near_certain => not chance.at_most(Ratio { top: 9999, bottom: 10_000 })
    :about(percent, one_in) => chance.top > 0
      and percent.is_rounded(Ratio { ..chance, top: 100 * chance.top }, :ceiling)
      and one_in.is_rounded(chance.inverse(), :floor)
      and 1000 <= percent.units.value() < 100 * percent.value().bottom
      and one_in.units.value() >= 1000
  }
}

fn ChanceFigure.of(chance: Fraction) -> ChanceFigure {
  claim result.describes(chance.value())

  if not Fraction.of_ints(1, 1_000_000_000).is_at_most(chance) { return :tiny }
  if not chance.is_at_most(Fraction.of_ints(9999, 10_000)) { return :near_certain }
  percent = four_digits(chance.mul(Fraction.of_ints(100, 1)), :ceiling)
  proof stays_below_a_hundred(percent, chance.value())
  :about(percent, four_digits(chance.inverse(), :floor))
}

// Returns none unless the bounds are close enough to tell.
fn ChanceFigure.agreed(close: Bounds) -> ChanceFigure? {
  claim every chance: Ratio {
    if result is some(figure) and close.hold(chance) { figure.describes(chance) }
  } by {
    if result is some(agreed) and close.hold(chance) { describes_in_between(agreed, close, chance) }
  }

  close.agreed(chance => ChanceFigure.of(chance))
}

// Two percentages, for a chance whose bounds aren't close enough to give a ChanceFigure.
pub data ChanceRange { low: Figure, high: Figure }

pub spec fn ChanceRange.holds(self, chance: Ratio) -> Bool {
  percent = Ratio { ..chance, top: 100 * chance.top }
  @low.value().at_most(percent) and percent.at_most(@high.value())
}

fn ChanceRange.of(close: Bounds) -> ChanceRange {
  claim every chance: Ratio {
    if close.hold(chance) and 0 <= chance.top <= chance.bottom { result.holds(chance) }
  }

  known = close.narrowed(Bounds.any_chance())
  low = if ChanceFigure.of(known.low) is :tiny { Fraction.of_ints(0, 1) } else { known.low }
  ChanceRange { low: percentage(low, :floor), high: percentage(known.high, :ceiling) }
}

fn percentage(chance: Fraction, rounding: Round) -> Figure {
  claim result.is_rounded(Ratio { ..chance.value(), top: 100 * chance.top.value() }, rounding)

  four_digits(chance.mul(Fraction.of_ints(100, 1)), rounding)
}

pub fn ChanceRange.text(self) -> Text { "between {@low.short_text()}% and {@high.short_text()}%" }

pub fn ChanceFigure.text(self) -> Text {
  match self {
    :tiny => "less than 1 in a billion"
    :near_certain => "more than 99.99%"
    :about(percent, one_in) => "{percent.short_text()}% (1 in {one_in.short_text()})"
  }
}

// How a chance that's known by its bounds is shown.
pub type RoundedChance = figure(ChanceFigure) | range(ChanceRange)

pub spec fn RoundedChance.describes(self, chance: Ratio) -> Bool {
  match self {
    :figure(figure) => figure.describes(chance)
    :range(range) => range.holds(chance)
  }
}

pub fn RoundedChance.of(close: Bounds) -> RoundedChance {
  // It rules out no chance that the bounds allow. So it's true of the exact chance, and if it's
  // surely on one side of the risk, the bounds are too.
  claim every chance: Ratio {
    if close.hold(chance) and 0 <= chance.top <= chance.bottom { result.describes(chance) }
  }

  if ChanceFigure.agreed(close) is some(figure) {
    :figure(figure)
  } else {
    :range(ChanceRange.of(close))
  }
}

// Whether the bounds are close enough to be shown as one figure.
pub fn give_one_figure(close: Bounds) -> Bool { ChanceFigure.agreed(close) is not none }

// Odds are rounded against the player: a win never looks likelier than it is, nor a loss rarer.
pub fn winning_odds(chance: Fraction) -> Text { odds(wins_one_in(chance, 2)) }
pub fn whole_winning_odds(chance: Fraction) -> Text { odds(wins_one_in(chance, 0)) }
pub fn losing_odds(chance: Fraction) -> Text { odds(loses_one_in(chance)) }

fn wins_one_in(chance: Fraction, places: Size) -> Figure? {
  claim (result is none) == (chance.top.value() == 0)
  claim if result is some(one_in) {
    one_in.value().inverse().at_most(chance.value())
      and one_in.is_rounded(chance.value().inverse(), :ceiling)
      and one_in.places == places
  }

  // However few the places, a player is promised "1 in 1" just when the win is certain.
  claim if result is some(one_in) and 0 < chance.top.value() <= chance.bottom.value() {
    (one_in.value().top == one_in.value().bottom) == (chance.top.value() == chance.bottom.value())
  }

  if chance.top.is_zero() { return none }
  Figure.of(chance.inverse(), places, :ceiling)
}

fn loses_one_in(chance: Fraction) -> Figure? {
  claim (result is none) == (chance.top.value() == 0)
  claim if result is some(one_in) {
    chance.value().at_most(one_in.value().inverse())
      and one_in.is_rounded(chance.value().inverse(), :floor)
  }

  if chance.top.is_zero() { return none }
  Figure.of(chance.inverse(), 2, :floor)
}

fn odds(one_in: Figure?) -> Text {
  if one_in is some(figure) { "1 in {figure.text()}" } else { "never" }
}

expect exact(Fraction.of_ints(43, 601_304_088)) == "1/13,983,816"
expect exact(Fraction.of_ints(0, 7)) == "0"
expect decimal(Fraction.of_ints(1, 300), 2, :ceiling) == "0.01"
expect decimal(Fraction.of_ints(1, 300), 2, :floor) == "0.00"
expect decimal(Fraction.of_ints(12_345, 10), 0, :floor) == "1,234"
expect exact_money(Fraction.of_ints(1000, 1)) == "1,000.00"
expect exact_money(Fraction.of_ints(1, 8)) == "0.125"
expect significant(Fraction.of_ints(1, 3000), :ceiling) == "0.0003334"
expect significant(Fraction.of_ints(200_000, 3), :floor) == "66,666"
expect significant(Fraction.of_ints(5, 2), :floor) == "2.5"
expect winning_odds(Fraction.of_ints(0, 3)) == "never"
expect winning_odds(Fraction.of_ints(3, 3)) == "1 in 1.00"
expect winning_odds(Fraction.of_ints(99_999, 100_000)) == "1 in 1.01"
expect winning_odds(Fraction.of_ints(3, 10_000)) == "1 in 3,333.34"
expect whole_winning_odds(Fraction.of_ints(0, 3)) == "never"
expect whole_winning_odds(Fraction.of_ints(3, 3)) == "1 in 1"
expect whole_winning_odds(Fraction.of_ints(99_999, 100_000)) == "1 in 2"
expect whole_winning_odds(Fraction.of_ints(3, 10_000)) == "1 in 3,334"
expect losing_odds(Fraction.of_ints(99_999, 100_000)) == "1 in 1.00"
expect ChanceFigure.of(Fraction.of_ints(1, 3)).text() == "33.34% (1 in 3)"
expect ChanceFigure.of(Fraction.of_ints(3, 10_000)).text() == "0.03% (1 in 3,333)"
expect ChanceFigure.of(Fraction.of_ints(1, 1_000_000_001)).text() == "less than 1 in a billion"

expect ChanceFigure.of(Fraction.of_ints(1, 1_000_000_000)).text()
  == "0.0000001% (1 in 1,000,000,000)"

expect ChanceFigure.of(Fraction.of_ints(9999, 10_000)).text() == "99.99% (1 in 1)"
expect ChanceFigure.of(Fraction.of_ints(99_991, 100_000)).text() == "more than 99.99%"

expect ChanceRange.of(Bounds { low: Fraction.of_ints(1, 3), high: Fraction.of_ints(2, 3) }).text()
  == "between 33.33% and 66.67%"

test "a figure's text has all its digits, and its point in the right place" (
  units: u64,
  places: u8,
) {
  text = Figure { units: big.Nat.from_u64(units).to_integer(), places }.text()
  (whole, decimals) = text.cut('.')
  expect (decimals else "").size == Int(places) and whole.size > 0
  expect text.replace(",", "").replace(".", "").to_u64() == units
}

test "an exact fraction keeps its value, in its lowest terms" (top: u32, below: u32, common: u16) {
  (bottom, factor) = (Int(below) + 1, Int(common) + 1)
  divisor = Int(top).gcd(bottom)
  over: Text = if bottom == divisor { "" } else { "/{(bottom / divisor).with_commas()}" }
  expect exact(Fraction.of_ints(factor * top, factor * bottom))
    == "{(top / divisor).with_commas()}{over}"
}
