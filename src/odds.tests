import ./model { GameSeed }

test "a line's counts match a list of every draw" (seed: GameSeed) {
  game = seed.game(max_balls: 7)
  line = game.pools.map(pool => model.numbers_up_to(pool.picks))
  wins = model.all_draws(game).map(draw => model.tier_won(game, line, draw))

  odds = of_line(game)
  expect odds.possible_draws.to_int() == wins.size
  expect odds.draws.losing.to_int() == wins.count(won => won is none)
  expect odds.draws.by_tier.size == game.tiers.size
  for tier, draws in odds.draws.by_tier { expect draws.to_int() == wins.count(won => won == tier) }
}

test "a tier is flagged just when no draw wins it, with the tiers that take its lines" (
  seed: GameSeed,
) {
  game = seed.game(max_balls: 7)
  line = game.pools.map(pool => model.numbers_up_to(pool.picks))
  draws = model.all_draws(game)

  var expected = List<Unwinnable>()
  for position, tier in game.tiers {
    qualifying = draws.filter(draw => model.qualifies(tier, line, draw))
    won = Set.of(qualifying.filter_map(draw => model.tier_won(game, line, draw)))
    if won.has(position) { continue }
    taken_by = won.keys().sorted().map(higher => Size(higher))
    expected.push(Unwinnable { tier: position, taken_by })
  }

  expect of_line(game).unwinnable == expected
}
