// The reserve that a range of sales needs, and the verdict on the one that's held back.
// reserve_search.stet finds the need.
import big { Integer }
import ./bounds { Bounds }
import ./budget { EntryCount }
import ./counting { greater, lesser }
import ./effort { Effort }
import ./fraction { Fraction }
import ./gauge { covers, is_enough }
import ./prizes { Prizes }
import ./reserve_search

pub data Sales { fewest: EntryCount, most: EntryCount } where fewest <= most

// Sums are in pennies.
pub type Needed = exactly(sum: Integer, at: EntryCount) | between(low: Integer, high: Integer)

// Whether `high` is enough for all these sales, and any reserve that's below `low` isn't.
pub spec fn is_between(prizes: Prizes, risk: Fraction, sales: Sales, low: Int, high: Int) -> Bool {
  0 <= low <= high
    and covers(prizes, risk, sales.fewest, sales.most, high)
    and (low == 0 or not covers(prizes, risk, sales.fewest, sales.most, low - 1))
}

// Whether that's the least reserve for all these sales, and `at` is the fewest entries that need
// it.
pub spec fn is_needed_at(prizes: Prizes, risk: Fraction, sales: Sales, sum: Int, at: Int) -> Bool {
  is_between(prizes, risk, sales, sum, sum)
    and sales.fewest <= at <= sales.most
    and if sum == 0 {
      at == sales.fewest
    } else {
      not is_enough(prizes, risk, at, sum - 1)
        and covers(prizes, risk, sales.fewest, at - 1, sum - 1)
    }
}

pub spec fn Needed.is_right(self, prizes: Prizes, risk: Fraction, sales: Sales) -> Bool {
  match self {
    :exactly(sum, at) => is_needed_at(prizes, risk, sales, sum.value(), at)
    :between(low, high) => is_between(prizes, risk, sales, low.value(), high.value())
  }
}

pub type Verdict = enough | not_enough | unsettled

pub fn Needed.verdict(self, reserve: Integer) -> Verdict {
  (low, high) = match self {
    :exactly(sum, _) => (sum, sum)
    :between(low, high) => (low, high)
  }

  if reserve.compare(high) >= 0 { return :enough }
  if reserve.compare(low) < 0 { :not_enough } else { :unsettled }
}

// Whatever the effort, a reserve that's called enough keeps every number of entries within the
// risk, and one that's called not enough doesn't. Only a range can leave that open.
pub proof fn verdict_is_true(
  needed: Needed,
  prizes: Prizes,
  risk: Fraction,
  sales: Sales,
  reserve: Integer,
) {
  require needed.is_right(prizes, risk, sales), reserve.value() >= 0

  spec is_safe = covers(prizes, risk, sales.fewest, sales.most, reserve.value())
  claim match needed.verdict(reserve) {
    :enough => is_safe
    :not_enough => not is_safe
    :unsettled => needed is :between(low, high) and low.value() <= reserve.value() < high.value()
  }

  (least, most) = match needed {
    :exactly(sum, _) => (sum.value(), sum.value())
    :between(low, high) => (low.value(), high.value())
  }

  // A larger reserve covers whatever a smaller one does, which settles each end.
  gauge.more_covers(prizes, risk, sales.fewest, sales.most, most, reserve.value())
  gauge.more_covers(prizes, risk, sales.fewest, sales.most, reserve.value(), least - 1)
}

// The reserve that's held back, and what's known of the chance that it runs short with the most
// entries.
pub data Reserve { sum: Integer, short_chance: Bounds } where not sum.negative

pub fn needed(
  prizes: Prizes,
  risk: Fraction,
  sales: Sales,
  set_aside: Reserve,
  edit effort: Effort,
) -> Needed {
  require not risk.top.negative
  proved require set_aside.short_chance.hold(prizes.short_chance(sales.most, set_aside.sum.value()))
  claim result.is_right(prizes, risk, sales)

  // Whatever the effort, the verdict is settled if that chance is enough to settle it.
  claim if not set_aside.short_chance.low.value().at_most(risk.value()) {
    result.verdict(set_aside.sum) == :not_enough
  }

  claim if set_aside.short_chance.high.value().at_most(risk.value())
      and sales.fewest == sales.most {
    result.verdict(set_aside.sum) == :enough
  }

  // A range is never given while there's effort left to narrow it.
  claim if result is :between(_, _) { effort.is_spent() }

  found = reserve_search.largest_need(prizes, risk, sales, edit effort)
  proof set_aside.chance_decides(prizes, risk, sales)
  proof verdict_is_true(found, prizes, risk, sales, set_aside.sum)
  :between(low, high) = found else return found

  if not set_aside.short_chance.low.is_at_most(risk) {
    return sales.needing(greater(low, set_aside.sum.add_int(1)), high)
  }

  if set_aside.short_chance.high.is_at_most(risk) and sales.fewest == sales.most {
    return sales.needing(low, lesser(high, set_aside.sum))
  }

  found
}

// Bounds that meet give the sum, but they don't say which of several numbers of entries needs it.
fn Sales.needing(self, take low: Integer, take high: Integer) -> Needed {
  if low.compare(high) == 0 and @fewest == @most {
    :exactly(low, @most)
  } else {
    :between(low, high)
  }
}

proof fn Reserve.chance_decides(self, prizes: Prizes, risk: Fraction, sales: Sales) {
  spec exact = prizes.short_chance(sales.most, @sum.value())
  spec is_safe = covers(prizes, risk, sales.fewest, sales.most, @sum.value())

  require @short_chance.hold(exact)

  claim if not @short_chance.low.value().at_most(risk.value()) { not is_safe }
  claim if @short_chance.high.value().at_most(risk.value()) and sales.fewest == sales.most {
    is_safe
  }

  prove is_enough(prizes, risk, sales.most, @sum.value()) == exact.at_most(risk.value())
}
