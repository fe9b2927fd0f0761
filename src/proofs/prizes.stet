// Why the wins and the pots have the same chance of running short as the listed draws.
part of prizes

spec fn draws_winning(wins: [WinCount], win: Win) -> Int {
  wins.sum(count => if count.win == win { count.draws.value() } else { 0 })
}

spec fn win_alike(a: [WinCount], b: [WinCount]) -> Bool {
  every win: Win { draws_winning(a, win) == draws_winning(b, win) }
}

proof fn merging_keeps_sum(a: [WinCount], f: fn(Win) -> Int, b: [WinCount], g: fn(Win) -> Int) {
  require win_alike(a, b), every count in a { f(count.win) == g(count.win) }
  claim a.sum(count => count.draws.value() * f(count.win))
    == b.sum(count => count.draws.value() * g(count.win))

  a_groups = a.map(count => group_of(count, f(count.win)))
  b_groups = b.map(count => group_of(count, g(count.win)))
  groups.regrouping(a_groups, b_groups)
  prove groups.worth(a_groups) == a.sum(count => count.draws.value() * f(count.win))
}

spec fn group_of(count: WinCount, value: Int) -> Group<Win> {
  Group { key: count.win, size: count.draws.value(), value }
}

proof fn merging_keeps_ways(
  a: [WinCount],
  b: [WinCount],
  entries: Int,
  played: [Win],
  pots: [Pot],
  sold: Int,
  limit: Int,
) {
  require win_alike(a, b)
  decreases entries
  claim paying.within(a, entries, played, pots, sold, limit)
    == paying.within(b, entries, played, pots, sold, limit)
  claim paying.all(a) == paying.all(b)

  merging_keeps_sum(a, _ => 1, b, _ => 1)
  if entries > 0 {
    others = entries - 1
    prove every count in a {
      paying.within(a, others, played + [count.win], pots, sold, limit)
        == paying.within(b, others, played + [count.win], pots, sold, limit)
    } by {
      merging_keeps_ways(a, b, others, played + [count.win], pots, sold, limit)
    }

    merging_keeps_sum(
      a,
      win => paying.within(a, others, played + [win], pots, sold, limit),
      b,
      win => paying.within(b, others, played + [win], pots, sold, limit),
    )
  }
}

spec fn is_shared(game: Game, tier: Size) -> Bool {
  tier < game.tiers.size and game.tiers[tier].prize is :shared(_)
}

spec fn is_win_of(win: Win, game: Game, outcome: Outcome) -> Bool {
  win.pennies.value() == fixed_prizes.paid_for(game, outcome, game.tiers.size)
    and every tier: Size {
      win.shared.has(tier) == (is_shared(game, tier) and outcome.lines.of(tier) > 0)
    }
}

spec fn are_wins_of(wins: [WinCount], game: Game, entry: Entry) -> Bool {
  wins.size == entry.outcomes.size and every at, outcome in entry.outcomes {
    wins[at].draws.value() == outcome.draws.value() and is_win_of(wins[at].win, game, outcome)
  }
}

spec fn is_pot_of(pot: Pot, tier: Int, amount: Amount, price: Int) -> Bool {
  pot.tier == tier and match amount {
    :money(money) => pot.sum.value() == 1_000_000 * money.units and pot.per_entry.value() == 0
    :of_takings(percent) => pot.sum.value() == 0 and pot.per_entry.value() == price * percent.units
  }
}

// Whether these are the pots of the first `tiers` of the tiers.
spec fn are_pots_of(pots: [Pot], game: Game, price: Int, tiers: Int) -> Bool {
  decreases tiers

  if tiers <= 0 or tiers > game.tiers.size { return pots.is_empty() }
  :shared(amount) =
    game.tiers[tiers - 1].prize else return are_pots_of(pots, game, price, tiers - 1)
  pot = pots.last() else return false
  is_pot_of(pot, tiers - 1, amount, price)
    and are_pots_of(pots[..pots.size - 1], game, price, tiers - 1)
}

// Whether the wins are what entries with these numbers would win, one in each of the draws.
spec fn have_won(
  wins: [Win],
  game: Game,
  numbers: [List<Bool>],
  played: [List<List<Fate>>],
) -> Bool {
  paying.fixed(wins)
      == played.sum(draw => fixed_prizes.paid_in(game, numbers, draw, game.tiers.size))
    and every tier: Size {
      if is_shared(game, tier) {
        paying.has_winner(wins, tier)
          == played.any(draw => listing.lines_won(game, numbers, draw, tier) > 0)
      }
    }
}

proof fn pots_match_listing(
  pots: [Pot],
  wins: [Win],
  game: Game,
  numbers: [List<Bool>],
  played: [List<List<Fate>>],
  price: Int,
  sold: Int,
  tiers: Int,
) {
  require are_pots_of(pots, game, price, tiers),
    have_won(wins, game, numbers, played),
    tiers <= game.tiers.size
  decreases tiers
  claim paying.shared(wins, pots, sold)
    == running_short.shared_in(game, numbers, played, price * sold, tiers)

  if tiers > 0 {
    earlier = if is_shared(game, Size(tiers - 1)) { pots[..pots.size - 1] } else { pots }
    pots_match_listing(earlier, wins, game, numbers, played, price, sold, tiers - 1)
  }
}

proof fn one_more_entry(
  wins: [Win],
  win: Win,
  outcome: Outcome,
  game: Game,
  numbers: [List<Bool>],
  played: [List<List<Fate>>],
  draw: [List<Fate>],
) {
  require have_won(wins, game, numbers, played),
    is_win_of(win, game, outcome),
    outcome.tallies(game, numbers, draw)
  claim have_won(wins + [win], game, numbers, played + [draw])

  fixed_prizes.paid_alike(game, numbers, outcome, draw, game.tiers.size)
}

// What the ways are being counted for.
spec data Sale {
  game: Game,
  numbers: List<List<Bool>>,
  pots: List<Pot>,
  price: Int,
  sold: Int,
  limit: Int,
}

spec fn Sale.by_wins(self, wins: [WinCount], entries: Int, won: [Win]) -> Int {
  paying.within(wins, entries, won, @pots, @sold, @limit)
}

spec fn Sale.by_draws(self, entries: Int, played: [List<List<Fate>>]) -> Int {
  running_short.ways_within(@game, @numbers, entries, played, @price * @sold, @limit)
}

proof fn ways_match_listing(
  sale: Sale,
  entry: Entry,
  wins: [WinCount],
  entries: Int,
  won: [Win],
  played: [List<List<Fate>>],
) {
  require entry.counts(sale.game, sale.numbers), are_wins_of(wins, sale.game, entry)
  require are_pots_of(sale.pots, sale.game, sale.price, sale.game.tiers.size)
  require have_won(won, sale.game, sale.numbers, played), sale.sold >= 0
  decreases entries
  claim sale.by_wins(wins, entries, won) == sale.by_draws(entries, played)

  (game, numbers) = (sale.game, sale.numbers)
  if entries <= 0 {
    pots_match_listing(
      sale.pots, won, game, numbers, played, sale.price, sale.sold, game.tiers.size,
    )
  } else {
    others = entries - 1
    outcomes = entry.outcomes
    prove every outcome in outcomes {
      every draw in listing.draws(game.pools) {
        if outcome.tallies(game, numbers, draw) {
          sale.by_wins(wins, others, after(won, wins, outcomes, outcome))
            == sale.by_draws(others, played + [draw])
        }
      }
    } by {
      if outcome.tallies(game, numbers, draw)
          and outcomes.find_where(other => other == outcome) is some(at) {
        one_more_entry(won, wins[at].win, outcome, game, numbers, played, draw)
        ways_match_listing(sale, entry, wins, others, won + [wins[at].win], played + [draw])
      }
    }

    entry.sum_over_draws(
      game,
      numbers,
      outcome => sale.by_wins(wins, others, after(won, wins, outcomes, outcome)),
      draw => sale.by_draws(others, played + [draw]),
    )
    prove every at, outcome in outcomes {
      sale.by_wins(wins, others, won + [wins[at].win])
        == sale.by_wins(wins, others, after(won, wins, outcomes, outcome))
    } by {
      if outcomes.find_where(other => other == outcome) is some(first) {
        like_wins_fit_alike(sale, wins, others, won, wins[at].win, wins[first].win, outcome)
      }
    }

    sums_agree(
      wins,
      win => sale.by_wins(wins, others, won + [win]),
      outcomes,
      outcome => sale.by_wins(wins, others, after(won, wins, outcomes, outcome)),
    )
  }
}

// What has been won after one more entry has this outcome.
spec fn after(won: [Win], wins: [WinCount], outcomes: [Outcome], outcome: Outcome) -> [Win] {
  at = outcomes.find_where(other => other == outcome) else return won
  if at < wins.size { won + [wins[at].win] } else { won }
}

proof fn like_wins_fit_alike(
  sale: Sale,
  wins: [WinCount],
  entries: Int,
  won: [Win],
  a: Win,
  b: Win,
  outcome: Outcome,
) {
  require is_win_of(a, sale.game, outcome), is_win_of(b, sale.game, outcome), sale.sold >= 0
  claim sale.by_wins(wins, entries, won + [a]) == sale.by_wins(wins, entries, won + [b])

  terms = paying.Terms { pots: sale.pots, sold: sale.sold, limit: sale.limit }
  paying.dearer_wins_fit_less(wins, wins, entries, won + [a], won + [b], terms)
  paying.dearer_wins_fit_less(wins, wins, entries, won + [b], won + [a], terms)
}

proof fn sums_agree(
  wins: [WinCount],
  f: fn(Win) -> Int,
  outcomes: [Outcome],
  g: fn(Outcome) -> Int,
) {
  require wins.size == outcomes.size
  require every at, outcome in outcomes {
    wins[at].draws.value() == outcome.draws.value() and f(wins[at].win) == g(outcome)
  }

  decreases wins.size
  claim wins.sum(count => count.draws.value() * f(count.win))
    == outcomes.sum(outcome => outcome.draws.value() * g(outcome))

  if wins.size > 0 {
    sums_agree(wins[..wins.size - 1], f, outcomes[..wins.size - 1], g)
  }
}

proof fn Prizes.matches_listing(
  self,
  game: Game,
  numbers: [List<Bool>],
  entry: Entry,
  wins: [WinCount],
) {
  require are_wins_of(wins, game, entry), win_alike(@wins, wins)
  require @price.value() == entry.lines.value() * game.price.units
  require are_pots_of(@pots, game, @price.value(), game.tiers.size)
  claim if entry.counts(game, numbers) { @are_for(game, numbers) }

  if entry.counts(game, numbers) {
    prove every entries: EntryCount {
      every reserve: Count {
        @short_chance(entries, reserve.value)
          == running_short.chance_of(game, numbers, entries, reserve.value)
      }
    } by {
      limit = 1_000_000 * (@price.value() * entries + reserve.value)
      sale = Sale { game, numbers, pots: @pots, price: @price.value(), sold: entries, limit }
      sums_agree(wins, _ => 1, entry.outcomes, _ => 1)
      merging_keeps_ways(@wins, wins, entries, [], @pots, entries, limit)
      ways_match_listing(sale, entry, wins, entries, [], [])
    }
  }
}
