// Why an entry's outcomes are those of the listed draws and lines.
part of entry

spec fn counts_lines(lines: [Match], pools: [Pool], held: [Int], found: [Matched]) -> Bool {
  every hits: AllMatched {
    odds.ways_with(lines, hits.by_pool) == formulas.lines_with(pools, held, found, hits.by_pool)
  }
}

proof fn one_more_pool(
  pools: [Pool],
  held: [Int],
  found: [Matched],
  lines: [Match],
  in_pool: [PoolMatch],
) {
  spec last = pools.size - 1

  require pools.size > 0, found.size == held.size == pools.size
  require counts_lines(lines, pools[..last], held[..last], found[..last])
  require every hits: Matched {
    odds.pool_ways_with(in_pool, hits)
      == formulas.pool_lines_with(pools[last].picks, held[last], found[last], hits)
  }

  claim every hits: AllMatched {
    odds.ways_with_both(lines, in_pool, hits.by_pool)
      == formulas.lines_with(pools, held, found, hits.by_pool)
  }
}

// Whether the outcome is right for any numbers, in any draw that gives them its hits.
spec fn is_always_right(outcome: Outcome, game: Game, held: [Int]) -> Bool {
  every numbers: Numbers {
    every draw in listing.draws(game.pools) {
      if gives(game, held, numbers.by_pool, draw, values_of(outcome.hits)) {
        outcome.tallies(game, numbers.by_pool, draw)
      }
    }
  }
}

spec fn gives(
  game: Game,
  held: [Int],
  numbers: [List<Bool>],
  draw: [List<Fate>],
  found: [Matched],
) -> Bool {
  listing.are_numbers(numbers, game.pools, held) and listing.hits(numbers, draw) == found
}

spec fn wins_alike(game: Game, lines: [Match], numbers: [List<Bool>], draw: [List<Fate>]) -> Bool {
  every tier: Size? {
    odds.ways_winning(game, lines, tier) == listing.lines_won(game, numbers, draw, tier)
  }
}

proof fn lines_are_always_right(game: Game, held: [Int], found: [Matched], lines: [Match]) {
  require counts_lines(lines, game.pools, held, found)
  claim every numbers: Numbers {
    every draw in listing.draws(game.pools) {
      if gives(game, held, numbers.by_pool, draw, found) {
        wins_alike(game, lines, numbers.by_pool, draw)
      }
    }
  } by {
    if gives(game, held, numbers.by_pool, draw, found) {
      lines_match_listing(game, held, numbers.by_pool, draw, lines)
    }
  }
}

proof fn lines_match_listing(
  game: Game,
  held: [Int],
  numbers: [List<Bool>],
  draw: [List<Fate>],
  lines: [Match],
) {
  require listing.are_numbers(numbers, game.pools, held), listing.is_draw(draw, game.pools)
  require counts_lines(lines, game.pools, held, listing.hits(numbers, draw))
  claim wins_alike(game, lines, numbers, draw)

  listed = listing.lines(numbers, game.pools).map(line => listing.hits(line, draw))
  prove every hits: AllMatched {
    odds.ways_with(lines, hits.by_pool) == listed.count(item => item == hits.by_pool)
  } by {
    formulas.lines_match_listing(game.pools, held, numbers, draw, hits.by_pool)
  }

  prove every tier: Size? {
    odds.ways_winning(game, lines, tier) == listing.lines_won(game, numbers, draw, tier)
  } by {
    odds.ways_match_listing(game, lines, listed, tier)
  }
}

proof fn entry_matches_listing(entry: Entry, game: Game, held: [Int], numbers: [List<Bool>]) {
  require listing.are_numbers(numbers, game.pools, held)
  require entry.lines.value() == lines_from(game.pools, held, held.size)
  require entry.possible_draws.value() == formulas.draws_of_game(game.pools)
  require every hits: AllMatched {
    draws_with(entry.outcomes, hits.by_pool) == formulas.draws_with(game.pools, held, hits.by_pool)
  }

  require every outcome in entry.outcomes { is_always_right(outcome, game, held) }
  claim entry.counts(game, numbers)

  draws = listing.draws(game.pools)
  formulas.total_matches_listing(game.pools)
  line_total_matches_listing(game.pools, held, numbers, held.size)
  prove every hits: AllMatched {
    draws_with(entry.outcomes, hits.by_pool)
      == draws.count(draw => listing.hits(numbers, draw) == hits.by_pool)
  } by {
    formulas.draws_match_listing(game.pools, held, numbers, hits.by_pool)
  }
}

proof fn line_total_matches_listing(pools: [Pool], held: [Int], numbers: [List<Bool>], count: Int) {
  require listing.are_numbers(numbers, pools, held), 0 <= count <= pools.size
  decreases count
  claim lines_from(pools, held, count) == listing.lines(numbers[..count], pools[..count]).size

  if count > 0 {
    line_total_matches_listing(pools, held, numbers, count - 1)
    pool_line_total(numbers[count - 1], pools[count - 1].picks)
  }
}

proof fn pool_line_total(numbers: [Bool], picks: Int) {
  decreases numbers.size
  claim listing.pool_lines(numbers, picks).size == choose(numbers.count_of(true), picks)

  if numbers.size > 0 {
    pool_line_total(numbers[..numbers.size - 1], picks)
    pool_line_total(numbers[..numbers.size - 1], picks - 1)
  }
}

spec fn draws_with_best(outcomes: [Outcome], tier: Size?) -> Int {
  outcomes.sum(outcome => outcome.draws.value() * if outcome.has_best(tier) { 1 } else { 0 })
}

spec fn draws_with_winner(outcomes: [Outcome], tier: Size) -> Int {
  outcomes.sum(outcome => outcome.draws.value() * if outcome.lines.of(tier) != 0 { 1 } else { 0 })
}

spec fn winners(outcomes: [Outcome], tier: Size) -> Int {
  outcomes.sum(outcome => outcome.draws.value() * outcome.lines.of(tier))
}

// Anything that depends only on what the lines win can be added up by outcome, and not by draw.
pub proof fn Entry.sum_over_draws(
  self,
  game: Game,
  numbers: [List<Bool>],
  in_outcome: fn(Outcome) -> Int,
  in_draw: fn(List<List<Fate>>) -> Int,
) {
  require @counts(game, numbers)
  require every outcome in @outcomes {
    every draw in listing.draws(game.pools) {
      if outcome.tallies(game, numbers, draw) { in_outcome(outcome) == in_draw(draw) }
    }
  }

  claim @outcomes.sum(outcome => outcome.draws.value() * in_outcome(outcome))
    == listing.draws(game.pools).sum(in_draw)

  unfold @counts(game, numbers)
  draws = listing.draws(game.pools)
  grouped = @outcomes.map(
    outcome => group_of(values_of(outcome.hits), outcome.draws.value(), in_outcome(outcome))
  )
  single = draws.map(draw => group_of(listing.hits(numbers, draw), 1, in_draw(draw)))
  prove every hits: AllMatched {
    groups.size_of(grouped, hits) == draws_with(@outcomes, hits.by_pool)
  }

  prove every hits: AllMatched {
    groups.size_of(single, hits) == draws.count(draw => listing.hits(numbers, draw) == hits.by_pool)
  }

  groups.regrouping(grouped, single)
  prove groups.worth(grouped)
    == @outcomes.sum(outcome => outcome.draws.value() * in_outcome(outcome))
  prove groups.worth(single) == draws.sum(in_draw)
}

spec fn group_of(hits: [Matched], size: Int, value: Int) -> Group<AllMatched> {
  Group { key: AllMatched { by_pool: hits }, size, value }
}

proof fn wins_match_listing(entry: Entry, game: Game, numbers: [List<Bool>], tier: Size) {
  require entry.counts(game, numbers)
  claim winners(entry.outcomes, tier) == listing.winners(game, numbers, tier)
  claim draws_with_winner(entry.outcomes, tier) == listing.draws_with_winner(game, numbers, tier)

  entry.sum_over_draws(
    game,
    numbers,
    outcome => outcome.lines.of(tier),
    draw => listing.lines_won(game, numbers, draw, tier),
  )
  entry.sum_over_draws(
    game,
    numbers,
    outcome => if outcome.lines.of(tier) != 0 { 1 } else { 0 },
    draw => if listing.lines_won(game, numbers, draw, tier) > 0 { 1 } else { 0 },
  )
}

proof fn best_matches_listing(entry: Entry, game: Game, numbers: [List<Bool>], tier: Size?) {
  require entry.counts(game, numbers)
  claim draws_with_best(entry.outcomes, tier) == listing.draws_with_best(game, numbers, tier)

  entry.sum_over_draws(
    game,
    numbers,
    outcome => if outcome.has_best(tier) { 1 } else { 0 },
    draw => if listing.is_best(game, numbers, draw, tier) { 1 } else { 0 },
  )
}

spec fn draws_with_cash_winner(outcomes: [Outcome], game: Game) -> Int {
  outcomes.sum(outcome => outcome.draws.value() * if outcome.has_cash(game) { 1 } else { 0 })
}

spec fn Outcome.has_cash(self, game: Game) -> Bool { @lines.cash(game, game.tiers.size) != 0 }

proof fn cash_matches_listing(entry: Entry, game: Game, numbers: [List<Bool>]) {
  require entry.counts(game, numbers)
  claim draws_with_cash_winner(entry.outcomes, game)
    == listing.draws_with_cash_winner(game, numbers)

  prove every outcome in entry.outcomes {
    every draw in listing.draws(game.pools) {
      if outcome.tallies(game, numbers, draw) {
        outcome.has_cash(game) == (listing.lines_won_cash(game, numbers, draw) > 0)
      }
    }
  } by {
    if outcome.tallies(game, numbers, draw) {
      cash_lines_match_listing(outcome, game, numbers, draw)
    }
  }

  entry.sum_over_draws(
    game,
    numbers,
    outcome => if outcome.has_cash(game) { 1 } else { 0 },
    draw => if listing.lines_won_cash(game, numbers, draw) > 0 { 1 } else { 0 },
  )
}

proof fn cash_lines_match_listing(
  outcome: Outcome,
  game: Game,
  numbers: [List<Bool>],
  draw: [List<Fate>],
) {
  require outcome.tallies(game, numbers, draw)
  claim outcome.lines.cash(game, game.tiers.size) == listing.lines_won_cash(game, numbers, draw)

  wins = listing.lines(numbers, game.pools).map(line => listing.tier_won(game, line, draw))
  odds.cash_matches_listing(game, outcome.lines, wins, game.tiers.size)
}

// If every tier pays, an entry wins money in each draw that has a best tier, so "Any prize" is
// enough.
pub proof fn any_prize_is_cash(game: Game, numbers: [List<Bool>]) {
  require not game.has_cashless_tier()
  claim listing.draws(game.pools).size - listing.draws_with_best(game, numbers, none)
    == listing.draws_with_cash_winner(game, numbers)

  prove every draw in listing.draws(game.pools) {
    listing.is_best(game, numbers, draw, none) == (listing.lines_won_cash(game, numbers, draw) == 0)
  } by {
    only_losers_are_unpaid(game, numbers, draw)
  }
}

proof fn only_losers_are_unpaid(game: Game, numbers: [List<Bool>], draw: [List<Fate>]) {
  require not game.has_cashless_tier()
  claim listing.is_best(game, numbers, draw, none)
    == (listing.lines_won_cash(game, numbers, draw) == 0)

  lines = listing.lines(numbers, game.pools)
  paid = lines.first_where(line => listing.is_cash(game, listing.tier_won(game, line, draw)))
  if paid is some(line) and listing.tier_won(game, line, draw) is some(tier) {
    prove listing.lines_won(game, numbers, draw, tier) > 0
  }
}
