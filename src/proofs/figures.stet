// Why a figure that's right for both bounds is right for the value between them.
part of figures

proof fn rounds_alike_in_between(
  figure: Figure,
  low: Ratio,
  value: Ratio,
  high: Ratio,
  rounding: Round,
) {
  require low.bottom > 0, value.bottom > 0, high.bottom > 0, low.at_most(value), value.at_most(high)
  require rounding is :floor | :ceiling,
    figure.is_rounded(low, rounding),
    figure.is_rounded(high, rounding)
  claim figure.is_rounded(value, rounding)

  shown = figure.value()
  if rounding == :floor {
    ratio.order_is_transitive(shown, low, value)
    ratio.order_is_transitive(Ratio { ..shown, top: shown.top + 1 }, value, high)
  } else {
    ratio.order_is_transitive(value, high, shown)
    ratio.order_is_transitive(low, value, Ratio { ..shown, top: shown.top - 1 })
  }
}

proof fn describes_in_between(figure: RiskFigure, close: Bounds, chance: Ratio) {
  require close.hold(chance),
    figure.describes(close.low.value()),
    figure.describes(close.high.value())
  claim figure.describes(chance)

  (low, high) = (close.low.value(), close.high.value())
  ratio.order_is_transitive(Ratio { top: 1, bottom: 1_000_000_000 }, chance, high)
  ratio.order_is_transitive(low, chance, Ratio { top: 9999, bottom: 10_000 })
  if figure is :about(percent, one_in) {
    rounds_alike_in_between(
      percent,
      Ratio { ..low, top: 100 * low.top },
      Ratio { ..chance, top: 100 * chance.top },
      Ratio { ..high, top: 100 * high.top },
      :ceiling,
    )
    rounds_alike_in_between(one_in, high.inverse(), chance.inverse(), low.inverse(), :floor)
  }
}
