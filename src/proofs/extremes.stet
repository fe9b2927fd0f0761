// Why those few ways of winning decide whether any way, or every way, exceeds a limit.
part of extremes

// Whether the cost stays within the limit, whatever so many more entries win.
pub spec fn always_fits(wins: [WinCount], entries: Int, played: [Win], terms: Terms) -> Bool {
  paying.within(wins, entries, played, terms.pots, terms.sold, terms.limit)
    == big.power(paying.all(wins), entries)
}

proof fn sum_is_largest(wins: [WinCount], f: fn(Win) -> Int, most: Int) {
  require every count in wins { f(count.win) <= most }
  decreases wins.size

  spec sum = wins.sum(count => count.draws.value() * f(count.win))
  claim sum <= paying.all(wins) * most
  claim (sum == paying.all(wins) * most) == every count in wins { f(count.win) == most }

  if wins.size > 0 { sum_is_largest(wins[..wins.size - 1], f, most) }
}

proof fn fits_after_each(wins: [WinCount], entries: Int, played: [Win], terms: Terms) {
  require entries > 0
  claim always_fits(wins, entries, played, terms)
    == every count in wins { always_fits(wins, entries - 1, played + [count.win], terms) }

  others = entries - 1
  most = big.power(paying.all(wins), others)
  prove every count in wins {
    paying.within(wins, others, played + [count.win], terms.pots, terms.sold, terms.limit) <= most
  } by {
    paying.within_is_a_share(
      wins,
      others,
      played + [count.win],
      terms.pots,
      terms.sold,
      terms.limit,
    )
  }

  sum_is_largest(
    wins,
    win => paying.within(wins, others, played + [win], terms.pots, terms.sold, terms.limit),
    most,
  )
}

// Giving every other entry the top prize costs the most in fixed prizes.
pub proof fn top_prize_decides(
  prizes: Prizes,
  top: Int,
  entries: Int,
  played: [Win],
  terms: Terms,
) {
  spec fixed = 1_000_000 * (paying.fixed(played) + top * entries)

  require prizes.has_top_prize(top), entries >= 0, terms.sold >= 0
  decreases entries

  claim if fixed > terms.limit { not always_fits(prizes.wins, entries, played, terms) }
  claim if fixed + paying.worth(terms.pots, terms.sold) <= terms.limit {
    always_fits(prizes.wins, entries, played, terms)
  }

  if entries > 0 {
    fits_after_each(prizes.wins, entries, played, terms)
    prove every count in prizes.wins {
      after = fixed + 1_000_000 * (count.win.pennies.value() - top)
      fits = always_fits(prizes.wins, entries - 1, played + [count.win], terms)
      (after <= terms.limit or not fits)
        and (after + paying.worth(terms.pots, terms.sold) > terms.limit or fits)
    } by {
      top_prize_decides(prizes, top, entries - 1, played + [count.win], terms)
    }
  }
}

spec fn first_pot_paid(terms: Terms) -> Terms {
  pot = terms.pots.first() else return terms
  Terms { ..terms, pots: terms.pots[1..], limit: terms.limit - pot.value(terms.sold) }
}

spec fn first_pot_dropped(terms: Terms) -> Terms {
  if terms.pots.is_empty() { terms } else { Terms { ..terms, pots: terms.pots[1..] } }
}

// Whether the cost always fits if the next entry wins the first pot.
spec fn winners_fit(wins: [WinCount], entries: Int, played: [Win], terms: Terms) -> Bool {
  pot = terms.pots.first() else return true
  entries <= 0 or every count in wins {
    if count.win.shared.has(pot.tier) {
      always_fits(wins, entries - 1, played + [count.win], first_pot_paid(terms))
    }
  }
}

proof fn won_pot_is_paid(wins: [WinCount], entries: Int, played: [Win], terms: Terms) {
  require terms.pots.size > 0
  claim if paying.has_winner(played, terms.pots[0].tier) {
    always_fits(wins, entries, played, terms)
      == always_fits(wins, entries, played, first_pot_paid(terms))
  }

  paying.split_on_pot(wins, entries, played, terms.pots, terms.sold, terms.limit)
}

proof fn order_is_ignored(
  wins: [WinCount],
  entries: Int,
  played: [Win],
  a: Win,
  b: Win,
  terms: Terms,
) {
  require terms.sold >= 0, always_fits(wins, entries, played + [a] + [b], terms)
  claim always_fits(wins, entries, played + [b] + [a], terms)

  paying.dearer_wins_fit_less(wins, wins, entries, played + [a] + [b], played + [b] + [a], terms)
  paying.within_is_a_share(wins, entries, played + [b] + [a], terms.pots, terms.sold, terms.limit)
}

proof fn winners_fit_later(wins: [WinCount], entries: Int, played: [Win], terms: Terms, at: Int) {
  require terms.pots.size > 0,
    terms.sold >= 0,
    0 <= at < wins.size,
    winners_fit(wins, entries, played, terms)
  claim winners_fit(wins, entries - 1, played + [wins[at].win], terms)

  if entries > 1 {
    paid = first_pot_paid(terms)
    prove every count in wins {
      if count.win.shared.has(terms.pots[0].tier) {
        always_fits(wins, entries - 2, played + [wins[at].win] + [count.win], paid)
      }
    } by {
      if count.win.shared.has(terms.pots[0].tier) {
        fits_after_each(wins, entries - 1, played + [count.win], paid)
        order_is_ignored(wins, entries - 2, played, count.win, wins[at].win, paid)
      }
    }
  }
}

// If anyone is to win the first pot, it may as well be the next entry.
proof fn winner_goes_first(wins: [WinCount], entries: Int, played: [Win], terms: Terms) {
  require terms.pots.size > 0, terms.sold >= 0, not paying.has_winner(played, terms.pots[0].tier)
  decreases entries
  claim always_fits(wins, entries, played, terms)
    == (winners_fit(wins, entries, played, terms)
      and always_fits(wins, entries, played, first_pot_dropped(terms)))

  tier = terms.pots[0].tier
  dropped = first_pot_dropped(terms)
  if entries > 0 {
    fits_after_each(wins, entries, played, terms)
    prove every count in wins {
      if count.win.shared.has(tier) {
        always_fits(wins, entries - 1, played + [count.win], terms)
          == always_fits(wins, entries - 1, played + [count.win], first_pot_paid(terms))
      }
    } by {
      won_pot_is_paid(wins, entries - 1, played + [count.win], terms)
    }

    if always_fits(wins, entries, played, terms) {
      paying.first_pot_costs_something(wins, entries, played, terms.pots, terms.sold, terms.limit)
      paying.within_is_a_share(wins, entries, played, dropped.pots, terms.sold, terms.limit)
    } else if winners_fit(wins, entries, played, terms)
        and always_fits(wins, entries, played, dropped) {
      fits_after_each(wins, entries, played, dropped)
      prove every at, count in wins {
        always_fits(wins, entries - 1, played + [count.win], terms)
      } by {
        if not count.win.shared.has(tier) {
          winners_fit_later(wins, entries, played, terms, at)
          winner_goes_first(wins, entries - 1, played + [count.win], terms)
        }
      }
    }
  }
}

// What so many entries cost if they all win the same.
spec fn repeated(win: Win, entries: Int, terms: Terms) -> Int {
  1_000_000 * win.pennies.value() * entries + paying.shared([win], terms.pots, terms.sold)
}

proof fn sum_is_positive(wins: [WinCount], f: fn(Win) -> Int) {
  require every count in wins { f(count.win) >= 0 }
  decreases wins.size

  spec sum = wins.sum(count => count.draws.value() * f(count.win))
  claim sum >= 0 and (sum == 0) == every count in wins { f(count.win) == 0 }

  if wins.size > 0 { sum_is_positive(wins[..wins.size - 1], f) }
}

proof fn exceeds_after_each(wins: [WinCount], entries: Int, played: [Win], terms: Terms) {
  require entries > 0
  claim never_fits(wins, entries, played, terms)
    == every count in wins { never_fits(wins, entries - 1, played + [count.win], terms) }

  others = entries - 1
  prove every count in wins {
    paying.within(wins, others, played + [count.win], terms.pots, terms.sold, terms.limit) >= 0
  } by {
    paying.within_is_a_share(
      wins,
      others,
      played + [count.win],
      terms.pots,
      terms.sold,
      terms.limit,
    )
  }

  sum_is_positive(
    wins,
    win => paying.within(wins, others, played + [win], terms.pots, terms.sold, terms.limit),
  )
}

spec fn never_fits(wins: [WinCount], entries: Int, played: [Win], terms: Terms) -> Bool {
  paying.within(wins, entries, played, terms.pots, terms.sold, terms.limit) == 0
}

// Any entries cost at least what they would if they all won the least of their fixed prizes.
proof fn cheapest_could_repeat(
  wins: [WinCount],
  entries: Int,
  played: [Win],
  terms: Terms,
  cheapest: Win,
) {
  spec all_entries = played.size + entries

  require entries >= 0, terms.sold >= 0, paying.keep_pots(played, [cheapest])
  require paying.fixed(played) >= cheapest.pennies.value() * played.size
  require repeated(cheapest, all_entries, terms) > terms.limit
  require every count in wins { repeated(count.win, all_entries, terms) > terms.limit }
  decreases entries

  claim never_fits(wins, entries, played, terms)

  if entries > 0 {
    exceeds_after_each(wins, entries, played, terms)
    prove every count in wins { never_fits(wins, entries - 1, played + [count.win], terms) } by {
      next = if count.win.pennies.value() < cheapest.pennies.value() { count.win } else { cheapest }
      cheapest_could_repeat(wins, entries - 1, played + [count.win], terms, next)
    }
  }
}

proof fn repeating_fits(wins: [WinCount], entries: Int, played: [Win], terms: Terms, at: Int) {
  require 0 <= at < wins.size, entries >= 0, terms.sold >= 0

  spec win = wins[at].win

  require every tier: Size {
    if paying.has_winner(played, tier) { win.shared.has(tier) }
  }

  require 1_000_000 * paying.fixed(played) + repeated(win, entries, terms) <= terms.limit
  decreases entries

  claim not never_fits(wins, entries, played, terms)

  if entries > 0 {
    exceeds_after_each(wins, entries, played, terms)
    repeating_fits(wins, entries - 1, played + [win], terms, at)
  }
}

proof fn repeats_decide(wins: [WinCount], entries: Int, terms: Terms) {
  require entries > 0, terms.sold >= 0
  claim never_fits(wins, entries, [], terms)
    == every count in wins { repeated(count.win, entries, terms) > terms.limit }

  if wins.find_where(count => repeated(count.win, entries, terms) <= terms.limit) is some(at) {
    repeating_fits(wins, entries, [], terms, at)
  } else {
    exceeds_after_each(wins, entries, [], terms)
    prove every count in wins { never_fits(wins, entries - 1, [] + [count.win], terms) } by {
      cheapest_could_repeat(wins, entries - 1, [] + [count.win], terms, count.win)
    }
  }
}
