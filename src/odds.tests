import ./model { GameSeed }

test "a line's counts match a list of every draw" (seed: GameSeed) {
  game = seed.game(max_balls: 7)
  line = game.pools.map(pool => model.numbers_up_to(pool.picks))
  wins = model.all_draws(game).map(draw => model.tier_won(game, line, draw))

  odds = of_line(game)
  expect odds.possible_draws.to_int() == wins.size
  expect odds.draws.losing.to_int() == wins.count(won => won is none)
  expect odds.draws.by_tier.size == game.tiers.size
  for tier, draws in odds.draws.by_tier { expect draws.to_int() == wins.count(won => won == tier) }
}
