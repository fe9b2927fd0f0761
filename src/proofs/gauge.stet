// Why what a gauge finds of one chance settles whether a reserve is enough.
part of gauge

pub proof fn more_is_enough(
  prizes: Prizes,
  risk: Fraction,
  entries: Int,
  smaller: Int,
  larger: Int,
) {
  claim if smaller <= larger and is_enough(prizes, risk, entries, smaller) {
    is_enough(prizes, risk, entries, larger)
  }

  if smaller <= larger {
    takings = prizes.price.value() * entries
    paying.more_room_fits_more(
      prizes.wins,
      entries,
      prizes.pots,
      entries,
      1_000_000 * (takings + smaller),
      0,
      1_000_000 * (takings + larger),
    )
  }
}

pub proof fn more_covers(
  prizes: Prizes,
  risk: Fraction,
  fewest: Int,
  most: Int,
  smaller: Int,
  larger: Int,
) {
  claim if smaller <= larger and covers(prizes, risk, fewest, most, smaller) {
    covers(prizes, risk, fewest, most, larger)
  }

  if smaller <= larger and covers(prizes, risk, fewest, most, smaller) {
    prove every entries in fewest..most + 1 { is_enough(prizes, risk, entries, larger) } by {
      more_is_enough(prizes, risk, entries, smaller, larger)
    }
  }
}

pub spec fn least_funds_of(prizes: Prizes, fewest: Int, most: Int, reserve: Int) -> Int {
  excess = max(paying.growth(prizes.pots) - 1_000_000 * prizes.price.value(), 0)
  1_000_000 * (prizes.price.value() * fewest + reserve) - excess * (most - fewest)
}

proof fn span_is_safer(prizes: Prizes, fewest: Int, entries: Int, most: Int, reserve: Int) {
  spec funds = least_funds_of(prizes, fewest, most, reserve)

  require 1 <= fewest <= entries <= most

  claim prizes.short_chance(entries, reserve).at_most(prizes.chance_above(most, fewest, funds))

  own = 1_000_000 * (prizes.price.value() * entries + reserve)
  paying.more_room_fits_more(
    prizes.wins,
    entries,
    prizes.pots,
    fewest,
    funds,
    entries - fewest,
    own,
  )
  prove prizes.short_chance(entries, reserve).at_most(prizes.chance_above(entries, fewest, funds))
  paying.fewer_entries_are_safer(prizes.wins, entries, most, prizes.pots, fewest, funds)
  ratio.order_is_transitive(
    prizes.short_chance(entries, reserve),
    prizes.chance_above(entries, fewest, funds),
    prizes.chance_above(most, fewest, funds),
  )
}

// A gauge looks at just one chance, which is `exact`.
proof fn Gauge.chance_decides(self, finding: Finding, reserve: Int) {
  spec sold = if finding is :enough_from(fewest) { fewest } else { @entries }
  spec exact =
    @prizes.chance_above(@entries, sold, least_funds_of(@prizes, sold, @entries, reserve))

  require sold <= @entries

  claim if exact.at_most(@risk.value()) != (finding is :too_small) { @is_true(finding, reserve) }

  if finding is not :too_small and exact.at_most(@risk.value()) {
    prove every entries in sold..@entries + 1 { is_enough(@prizes, @risk, entries, reserve) } by {
      unfold is_enough(@prizes, @risk, entries, reserve)
      span_is_safer(@prizes, sold, entries, @entries, reserve)
      ratio.order_is_transitive(@prizes.short_chance(entries, reserve), exact, @risk.value())
    }
  }
}

// A reserve that pays every pot, and the top prize to every entry, is always enough.
pub proof fn worst_case_is_covered(
  prizes: Prizes,
  risk: Fraction,
  top: Int,
  fewest: Int,
  most: Int,
  reserve: Int,
) {
  require prizes.has_top_prize(top), risk.top.value() >= 0, 1 <= fewest <= most
  require worst_loss(prizes, top, fewest) <= 1_000_000 * reserve
  require worst_loss(prizes, top, most) <= 1_000_000 * reserve
  claim covers(prizes, risk, fewest, most, reserve)

  prove every entries in fewest..most + 1 { is_enough(prizes, risk, entries, reserve) } by {
    unfold is_enough(prizes, risk, entries, reserve)
    worth_is_straight(prizes.pots, fewest)
    worth_is_straight(prizes.pots, entries)
    worth_is_straight(prizes.pots, most)
    limit = 1_000_000 * (prizes.price.value() * entries + reserve)
    extremes.top_prize_decides(prizes, top, entries, [], paying.Terms {
      pots: prizes.pots,
      sold: entries,
      limit,
    })
  }
}

pub spec fn worst_loss(prizes: Prizes, top: Int, entries: Int) -> Int {
  1_000_000 * (top - prizes.price.value()) * entries + paying.worth(prizes.pots, entries)
}

proof fn worth_is_straight(pots: [Pot], sold: Int) {
  decreases pots.size
  claim paying.worth(pots, sold) == paying.worth(pots, 0) + paying.growth(pots) * sold

  if pots.size > 0 { worth_is_straight(pots[..pots.size - 1], sold) }
}
