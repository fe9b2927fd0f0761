// Why a figure that's right for both bounds is right for the value between them.
part of figures

proof fn rounds_alike_in_between(
  figure: Figure,
  low: Ratio,
  value: Ratio,
  high: Ratio,
  rounding: Round,
) {
  require low.bottom > 0, value.bottom > 0, high.bottom > 0, low.at_most(value), value.at_most(high)
  require rounding is :floor | :ceiling,
    figure.is_rounded(low, rounding),
    figure.is_rounded(high, rounding)
  claim figure.is_rounded(value, rounding)
}

proof fn describes_in_between(figure: ChanceFigure, close: Bounds, chance: Ratio) {
  require close.hold(chance),
    figure.describes(close.low.value()),
    figure.describes(close.high.value())
  claim figure.describes(chance)

  (low, high) = (close.low.value(), close.high.value())
  ratio.order_is_transitive(Ratio { top: 1, bottom: 1_000_000_000 }, chance, high)
  if figure is :about(percent, one_in) {
    rounds_alike_in_between(one_in, high.inverse(), chance.inverse(), low.inverse(), :floor)
  }
}

// With four digits, a percentage has at least two places, so it can't be rounded up past 99.99.
proof fn stays_below_a_hundred(percent: Figure, chance: Ratio) {
  spec scale = big.power(10, percent.places)

  require chance.bottom > 0, chance.at_most(Ratio { top: 9999, bottom: 10_000 })
  require percent.is_rounded(Ratio { ..chance, top: 100 * chance.top }, :ceiling)
  require 1000 * chance.bottom <= 100 * chance.top * scale

  claim percent.units.value() < 100 * scale
}
