// Why the counts by hits are those of the listed draws.
part of odds

// Odds that are right for the matches are right for every line.
proof fn LineOdds.match_listing(self, game: Game, matches: [Match]) {
  spec picks = game.pools.map(pool => pool.picks)

  require every hits: AllMatched {
    ways_with(matches, hits.by_pool) == formulas.draws_with(game.pools, picks, hits.by_pool)
  }

  require @possible_draws.value() == listing.draws(game.pools).size
  require every tier: Size? { @draws.of(tier) == ways_winning(game, matches, tier) }
  require every tier in 0..game.tiers.size {
    @unwinnable.any(item => item.tier == tier) == (@draws.of(tier) == 0)
  }

  require every pair: Misorder {
    @misordered.has(pair)
      == matches.any(item => is_misordered(game, @draws, values_of(item.hits), pair))
  }

  claim every line: Numbers {
    if listing.is_line(line.by_pool, game.pools) { @are_right_for(game, line.by_pool) }
  } by {
    if listing.is_line(line.by_pool, game.pools) {
      line_matches_listing(game, matches, line.by_pool)
      line_cash_matches_listing(game, @draws, line.by_pool)
      misorders_match_listing(game, matches, @draws, line.by_pool)
    }
  }
}

// If the matches count a list of hits, they also count those of them that win each tier.
pub proof fn ways_match_listing(
  game: Game,
  matches: [Match],
  listed: [List<Matched>],
  tier: Size?,
) {
  require every hits: AllMatched {
    ways_with(matches, hits.by_pool) == listed.count(item => item == hits.by_pool)
  }

  claim ways_winning(game, matches, tier)
    == listed.count(hits => listing.tier_for(game, hits) == tier)

  grouped = matches.map(item => group_of(game, tier, values_of(item.hits), item.ways.value()))
  single = listed.map(hits => group_of(game, tier, hits, 1))

  groups.regrouping(grouped, single)
  prove groups.worth(grouped) == ways_winning(game, matches, tier)
}

spec fn group_of(game: Game, tier: Size?, hits: [Matched], size: Int) -> Group<AllMatched> {
  value = if listing.tier_for(game, hits) == tier { 1 } else { 0 }
  Group { key: AllMatched { by_pool: hits }, size, value }
}

proof fn line_matches_listing(game: Game, matches: [Match], line: [List<Bool>]) {
  spec picks = game.pools.map(pool => pool.picks)

  require listing.is_line(line, game.pools)
  require every hits: AllMatched {
    ways_with(matches, hits.by_pool) == formulas.draws_with(game.pools, picks, hits.by_pool)
  }

  claim every tier: Size? {
    ways_winning(game, matches, tier) == listing.draws_won(game, line, tier)
  }

  listed = listing.draws(game.pools).map(draw => listing.hits(line, draw))
  prove every hits: AllMatched {
    ways_with(matches, hits.by_pool) == listed.count(item => item == hits.by_pool)
  } by {
    formulas.draws_match_listing(game.pools, picks, line, hits.by_pool)
  }

  prove every tier: Size? {
    ways_winning(game, matches, tier) == listing.draws_won(game, line, tier)
  } by {
    ways_match_listing(game, matches, listed, tier)
  }
}

proof fn one_more_pool(pools: [Pool], held: [Int], matches: [Match], in_pool: [PoolMatch]) {
  spec last = pools.size - 1

  require held.size == pools.size > 0
  require every hits: AllMatched {
    ways_with(matches, hits.by_pool)
      == formulas.draws_with(pools[..last], held[..last], hits.by_pool)
  }

  require every hits: Matched {
    pool_ways_with(in_pool, hits) == formulas.pool_draws_with(
      pools[last].balls,
      pools[last].drawn,
      pools[last].bonus,
      held[last],
      hits,
    )
  }

  claim every hits: AllMatched {
    ways_with_both(matches, in_pool, hits.by_pool) == formulas.draws_with(pools, held, hits.by_pool)
  } by {
    if hits.by_pool.size > 0 {
      earlier = AllMatched { by_pool: hits.by_pool[..hits.by_pool.size - 1] }
      prove ways_with(matches, earlier.by_pool)
        == formulas.draws_with(pools[..last], held[..last], earlier.by_pool)
    }
  }
}

// If a tally counts a list of wins by tier, it also counts those of them that pay money.
pub proof fn cash_matches_listing(game: Game, tally: Tally, wins: [Size?], tiers: Int) {
  require 0 <= tiers <= game.tiers.size
  require every tier: Size? { tally.of(tier) == wins.count(won => won == tier) }
  decreases tiers
  claim tally.cash(game, tiers)
    == wins.count(won => listing.is_cash(game, won) and won is some(tier) and tier < tiers)

  if tiers > 0 { cash_matches_listing(game, tally, wins, tiers - 1) }
}

proof fn line_cash_matches_listing(game: Game, tally: Tally, line: [List<Bool>]) {
  spec paid = listing.draws_won_cash(game, line)

  require every tier: Size? { tally.of(tier) == listing.draws_won(game, line, tier) }

  claim tally.cash(game, game.tiers.size) == paid
  claim game.has_cashless_tier() or listing.draws(game.pools).size - tally.of(none) == paid

  wins = listing.draws(game.pools).map(draw => listing.tier_won(game, line, draw))
  cash_matches_listing(game, tally, wins, game.tiers.size)
}

// Whether a line with these hits shows that the pair is out of order.
spec fn is_misordered(game: Game, draws: Tally, hits: [Matched], pair: Misorder) -> Bool {
  listing.misses_more(game, hits, pair.tier, pair.later) and draws.of(pair.later) != 0
}

proof fn misorders_match_listing(game: Game, matches: [Match], draws: Tally, line: [List<Bool>]) {
  spec picks = game.pools.map(pool => pool.picks)

  require listing.is_line(line, game.pools)
  require every hits: AllMatched {
    ways_with(matches, hits.by_pool) == formulas.draws_with(game.pools, picks, hits.by_pool)
  }

  require every tier: Size? { draws.of(tier) == listing.draws_won(game, line, tier) }

  claim every pair: Misorder {
    matches.any(item => is_misordered(game, draws, values_of(item.hits), pair))
      == listing.is_misordered(game, line, pair.tier, pair.later)
  }

  listed = listing.draws(game.pools).map(draw => listing.hits(line, draw))
  prove every hits: AllMatched {
    ways_with(matches, hits.by_pool) == listed.count(item => item == hits.by_pool)
  } by {
    formulas.draws_match_listing(game.pools, picks, line, hits.by_pool)
  }

  prove every pair: Misorder {
    matches.any(item => is_misordered(game, draws, values_of(item.hits), pair))
      == listing.is_misordered(game, line, pair.tier, pair.later)
  } by {
    same_hits(matches, listed, hits => listing.misses_more(game, hits, pair.tier, pair.later))
  }
}

// If the matches count a list of hits, they have the same hits as it does.
proof fn same_hits(matches: [Match], listed: [List<Matched>], is_wanted: fn([Matched]) -> Bool) {
  require every hits: AllMatched {
    ways_with(matches, hits.by_pool) == listed.count(item => item == hits.by_pool)
  }

  claim matches.any(item => is_wanted(values_of(item.hits))) == listed.any(hits => is_wanted(hits))

  if matches.first_where(item => is_wanted(values_of(item.hits))) is some(found) {
    hits = AllMatched { by_pool: values_of(found.hits) }
    prove ways_with(matches, hits.by_pool) > 0
    prove listed.has(hits.by_pool)
  }

  if listed.first_where(hits => is_wanted(hits)) is some(found) {
    hits = AllMatched { by_pool: found }
    prove ways_with(matches, hits.by_pool) > 0
    prove matches.any(item => values_of(item.hits) == hits.by_pool)
  }
}
