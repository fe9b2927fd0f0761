// How the ways to stay within a limit change with the limit, the pots, the prizes and the entries.
part of paying

spec data Plays { wins: List<Win> }

pub proof fn weighted_order(a: [WinCount], f: fn(Win) -> Int, b: [WinCount], g: fn(Win) -> Int) {
  require a.size == b.size
  require every at, count in a {
    count.draws.value() == b[at].draws.value() and f(count.win) <= g(b[at].win)
  }

  decreases a.size
  claim a.sum(count => count.draws.value() * f(count.win))
    <= b.sum(count => count.draws.value() * g(count.win))

  if a.size > 0 { weighted_order(a[..a.size - 1], f, b[..a.size - 1], g) }
}

pub proof fn weighted_constant(wins: [WinCount], value: Int) {
  claim wins.sum(count => count.draws.value() * value) == all(wins) * value
}

pub proof fn within_is_a_share(
  wins: [WinCount],
  entries: Int,
  played: [Win],
  pots: [Pot],
  sold: Int,
  limit: Int,
) {
  decreases entries
  claim 0 <= within(wins, entries, played, pots, sold, limit) <= power(all(wins), entries)

  if entries > 0 {
    others = entries - 1
    most = power(all(wins), others)
    prove every count in wins {
      0 <= within(wins, others, played + [count.win], pots, sold, limit) <= most
    } by {
      within_is_a_share(wins, others, played + [count.win], pots, sold, limit)
    }

    weighted_order(
      wins,
      _ => 0,
      wins,
      win => within(wins, others, played + [win], pots, sold, limit),
    )
    weighted_order(
      wins,
      win => within(wins, others, played + [win], pots, sold, limit),
      wins,
      _ => most,
    )
  }
}

// What's paid, and how much it may come to.
pub spec data Terms { pots: List<Pot>, sold: Int, limit: Int }

spec fn Terms.allow(self, played: [Win]) -> Bool { cost(played, @pots, @sold) <= @limit }

proof fn looser_terms_fit_more(
  wins: [WinCount],
  entries: Int,
  played: [Win],
  tight: Terms,
  loose: Terms,
) {
  require every plays: Plays {
    if tight.allow(plays.wins) { loose.allow(plays.wins) }
  }

  decreases entries
  claim within(wins, entries, played, tight.pots, tight.sold, tight.limit)
    <= within(wins, entries, played, loose.pots, loose.sold, loose.limit)

  if entries > 0 {
    others = entries - 1
    prove every count in wins {
      within(wins, others, played + [count.win], tight.pots, tight.sold, tight.limit)
        <= within(wins, others, played + [count.win], loose.pots, loose.sold, loose.limit)
    } by {
      looser_terms_fit_more(wins, others, played + [count.win], tight, loose)
    }
  }
}

// The pots cost somewhere from nothing to all that they're worth.
pub proof fn pots_are_bounded(
  wins: [WinCount],
  entries: Int,
  played: [Win],
  pots: [Pot],
  sold: Int,
  limit: Int,
) {
  require sold >= 0
  claim within(wins, entries, played, [], 0, limit - worth(pots, sold))
    <= within(wins, entries, played, pots, sold, limit)
    <= within(wins, entries, played, [], 0, limit)

  terms = Terms { pots, sold, limit }
  looser_terms_fit_more(
    wins,
    entries,
    played,
    Terms { pots: [], sold: 0, limit: limit - worth(pots, sold) },
    terms,
  )
  looser_terms_fit_more(wins, entries, played, terms, Terms { pots: [], sold: 0, limit })
}

// Leaving out the first pot can only help.
pub proof fn first_pot_costs_something(
  wins: [WinCount],
  entries: Int,
  played: [Win],
  pots: [Pot],
  sold: Int,
  limit: Int,
) {
  require sold >= 0, pots.size > 0
  claim within(wins, entries, played, pots, sold, limit)
    <= within(wins, entries, played, pots[1..], sold, limit)

  looser_terms_fit_more(
    wins,
    entries,
    played,
    Terms { pots, sold, limit },
    Terms { pots: pots[1..], sold, limit },
  )
}

pub spec fn growth(pots: [Pot]) -> Int { pots.sum(pot => pot.per_entry.value()) }

proof fn shared_grows(played: [Win], pots: [Pot], sold: Int, more: Int) {
  require more >= 0
  decreases pots.size
  claim shared(played, pots, sold + more) <= shared(played, pots, sold) + growth(pots) * more

  if pots.size > 0 { shared_grows(played, pots[..pots.size - 1], sold, more) }
}

// More sales do no harm if the limit grows as much as the pots do.
pub proof fn more_room_fits_more(
  wins: [WinCount],
  entries: Int,
  pots: [Pot],
  sold: Int,
  limit: Int,
  more: Int,
  larger: Int,
) {
  require more >= 0, larger >= limit + growth(pots) * more
  claim within(wins, entries, [], pots, sold, limit)
    <= within(wins, entries, [], pots, sold + more, larger)

  prove every plays: Plays {
    shared(plays.wins, pots, sold + more) <= shared(plays.wins, pots, sold) + growth(pots) * more
  } by {
    shared_grows(plays.wins, pots, sold, more)
  }

  looser_terms_fit_more(
    wins,
    entries,
    [],
    Terms { pots, sold, limit },
    Terms { pots, sold: sold + more, limit: larger },
  )
}

pub spec fn keep_pots(dearer: [Win], cheaper: [Win]) -> Bool {
  every tier: Size {
    if has_winner(cheaper, tier) { has_winner(dearer, tier) }
  }
}

pub spec fn won_more(dearer: [Win], cheaper: [Win]) -> Bool {
  fixed(dearer) >= fixed(cheaper) and keep_pots(dearer, cheaper)
}

pub proof fn one_more_win(played: [Win], win: Win) {
  claim fixed(played + [win]) == fixed(played) + win.pennies.value()
  claim every tier: Size {
    has_winner(played + [win], tier) == (has_winner(played, tier) or win.shared.has(tier))
  }
}

pub proof fn dearer_wins_fit_less(
  dearer: [WinCount],
  cheaper: [WinCount],
  entries: Int,
  more: [Win],
  less: [Win],
  terms: Terms,
) {
  require pay_more(dearer, cheaper), won_more(more, less), terms.sold >= 0
  decreases entries
  claim within(dearer, entries, more, terms.pots, terms.sold, terms.limit)
    <= within(cheaper, entries, less, terms.pots, terms.sold, terms.limit)

  if entries > 0 {
    others = entries - 1
    prove every at, count in dearer {
      within(dearer, others, more + [count.win], terms.pots, terms.sold, terms.limit)
        <= within(cheaper, others, less + [cheaper[at].win], terms.pots, terms.sold, terms.limit)
    } by {
      dearer_wins_fit_less(
        dearer,
        cheaper,
        others,
        more + [count.win],
        less + [cheaper[at].win],
        terms,
      )
    }
  }
}

pub proof fn dearer_wins_exceed_more_often(
  dearer: [WinCount],
  cheaper: [WinCount],
  entries: Int,
  pots: [Pot],
  sold: Int,
  limit: Int,
) {
  spec high = chance_above(dearer, entries, pots, sold, limit)
  spec low = chance_above(cheaper, entries, pots, sold, limit)

  require pay_more(dearer, cheaper), sold >= 0

  claim low.top <= high.top and low.bottom == high.bottom

  dearer_wins_fit_less(dearer, cheaper, entries, [], [], Terms { pots, sold, limit })
}

pub proof fn fewer_entries_are_safer(
  wins: [WinCount],
  fewer: Int,
  entries: Int,
  pots: [Pot],
  sold: Int,
  limit: Int,
) {
  require 0 <= fewer <= entries, sold >= 0, wins.size > 0
  decreases entries
  claim chance_above(wins, fewer, pots, sold, limit)
    .at_most(chance_above(wins, entries, pots, sold, limit))

  if fewer < entries {
    others = entries - 1
    before = within(wins, others, [], pots, sold, limit)
    prove every count in wins {
      within(wins, others, [] + [count.win], pots, sold, limit) <= before
    } by {
      dearer_wins_fit_less(wins, wins, others, [] + [count.win], [], Terms { pots, sold, limit })
    }

    weighted_constant(wins, before)
    one_more_factor(
      within(wins, entries, [], pots, sold, limit),
      before,
      all(wins),
      power(all(wins), others),
    )
    fewer_entries_are_safer(wins, fewer, others, pots, sold, limit)
    ratio.order_is_transitive(
      chance_above(wins, fewer, pots, sold, limit),
      chance_above(wins, others, pots, sold, limit),
      chance_above(wins, entries, pots, sold, limit),
    )
  }
}

proof fn one_more_factor(after: Int, before: Int, factor: Int, whole: Int) {
  require after <= factor * before, whole >= 0
  claim Ratio { top: before, bottom: whole }.from_one()
    .at_most(Ratio { top: after, bottom: whole * factor }.from_one())
}

pub proof fn first_pot_apart(played: [Win], pots: [Pot], sold: Int) {
  require pots.size > 0
  claim shared(played, pots, sold)
    == shared(played, pots[1..], sold)
      + if has_winner(played, pots[0].tier) { pots[0].value(sold) } else { 0 }
}

// The rule that counter.stet describes, for the first of the pots.
pub proof fn split_on_pot(
  wins: [WinCount],
  entries: Int,
  played: [Win],
  pots: [Pot],
  sold: Int,
  limit: Int,
) {
  require pots.size > 0

  spec rest = pots[1..]
  spec left = limit - pots[0].value(sold)
  spec unwon = without(wins, pots[0].tier)

  decreases entries

  claim within(wins, entries, played, pots, sold, limit)
    == within(wins, entries, played, rest, sold, left)
      + if has_winner(played, pots[0].tier) {
        0
      } else {
        within(unwon, entries, played, rest, sold, limit)
          - within(unwon, entries, played, rest, sold, left)
      }

  if entries <= 0 {
    first_pot_apart(played, pots, sold)
  } else {
    others = entries - 1
    tier = pots[0].tier
    later = pots[1..]
    (pot_paid, missing) = (left, unwon)
    prove every count in wins {
      within(wins, others, played + [count.win], pots, sold, limit)
        == within(wins, others, played + [count.win], rest, sold, left)
          + if has_winner(played, tier) or count.win.shared.has(tier) {
            0
          } else {
            within(unwon, others, played + [count.win], rest, sold, limit)
              - within(unwon, others, played + [count.win], rest, sold, left)
          }
    } by {
      one_more_win(played, count.win)
      split_on_pot(wins, others, played + [count.win], pots, sold, limit)
    }

    if not has_winner(played, tier) {
      sum_in_two_parts(
        wins,
        tier,
        win => within(wins, others, played + [win], pots, sold, limit),
        win => within(wins, others, played + [win], later, sold, pot_paid),
        win => within(missing, others, played + [win], later, sold, limit),
        win => within(missing, others, played + [win], later, sold, pot_paid),
      )
    }
  }
}

proof fn sum_in_two_parts(
  wins: [WinCount],
  tier: Size,
  whole: fn(Win) -> Int,
  base: fn(Win) -> Int,
  plus: fn(Win) -> Int,
  minus: fn(Win) -> Int,
) {
  require every count in wins {
    whole(count.win)
      == base(count.win)
        + if count.win.shared.has(tier) { 0 } else { plus(count.win) - minus(count.win) }
  }

  decreases wins.size
  claim wins.sum(count => count.draws.value() * whole(count.win))
    == wins.sum(count => count.draws.value() * base(count.win))
      + without(wins, tier).sum(count => count.draws.value() * plus(count.win))
      - without(wins, tier).sum(count => count.draws.value() * minus(count.win))

  if wins.last() is some(last) {
    earlier = wins[..wins.size - 1]
    sum_in_two_parts(earlier, tier, whole, base, plus, minus)
    prove identical(
      without(wins, tier),
      if last.win.shared.has(tier) {
        without(earlier, tier)
      } else {
        without(earlier, tier) + [last]
      },
    )
    if not last.win.shared.has(tier) {
      prove last.draws.value() * whole(last.win)
        == last.draws.value() * base(last.win)
          + last.draws.value() * plus(last.win)
          - last.draws.value() * minus(last.win)
    }
  }
}

pub proof fn avoiding_one_more(wins: [WinCount], tiers: [Size], tier: Size) {
  decreases wins.size
  claim identical(avoiding(wins, tiers + [tier]), without(avoiding(wins, tiers), tier))

  if wins.size > 0 { avoiding_one_more(wins[..wins.size - 1], tiers, tier) }
}

pub proof fn avoiding_nothing(wins: [WinCount]) { claim identical(avoiding(wins, []), wins) }

// With no pots, these are the ways that ways.stet speaks of.
pub proof fn fixed_prizes_alone(
  payouts: [Payout],
  wins: [WinCount],
  scale: Int,
  entries: Int,
  played: [Win],
  sold: Int,
  limit: Int,
) {
  require are_fixed_prizes(payouts, wins, scale), scale > 0

  spec pennies = limit.floor_div(1_000_000)

  decreases entries

  claim within(wins, entries, played, [], sold, limit)
    == ways.within(payouts, entries, (pennies - fixed(played)) * scale)
  claim all(wins) == ways.all(payouts)

  if entries > 0 {
    others = entries - 1
    left = (pennies - fixed(played)) * scale
    prove every at, count in wins {
      within(wins, others, played + [count.win], [], sold, limit)
        == ways.within(payouts, others, left - payouts[at].pennies.value())
    } by {
      fixed_prizes_alone(payouts, wins, scale, others, played + [count.win], sold, limit)
    }
  }
}

pub proof fn sums_agree(
  payouts: [Payout],
  f: fn(Payout) -> Int,
  wins: [WinCount],
  g: fn(Win) -> Int,
) {
  require payouts.size == wins.size
  require every at, count in wins {
    payouts[at].draws.value() == count.draws.value() and f(payouts[at]) == g(count.win)
  }

  decreases wins.size
  claim payouts.sum(payout => payout.draws.value() * f(payout))
    == wins.sum(count => count.draws.value() * g(count.win))

  if wins.size > 0 {
    sums_agree(payouts[..wins.size - 1], f, wins[..wins.size - 1], g)
  }
}
