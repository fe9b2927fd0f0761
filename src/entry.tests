import ./model { GameSeed }

test "an entry wins what its lines win one by one, in every draw" (seed: GameSeed, extra: u8) {
  game = seed.game(max_balls: 6)
  held = model.held_numbers(game, extra)
  lines = model.lines_of(game, held.map(count => model.numbers_up_to(count)))
  wins = model.all_draws(game).map(draw => model.winners_by_tier(game, lines, draw))

  entry = Entry.new(game, held)
  expect entry.lines.to_int() == lines.size
  expect entry.possible_draws.to_int() == wins.size
  for winners in Set.of(wins) {
    alike = entry.outcomes.filter(outcome => as_ints(outcome.lines.by_tier) == winners)
    expect as_ints(alike.map(outcome => outcome.draws)).sum() == wins.count(won => won == winners)
    expect alike.all(outcome => outcome.lines.losing.to_int() == lines.size - winners.sum())
  }

  best = entry.draws_by_best_tier(game)
  expect best.losing.to_int() == wins.count(won => won.sum() == 0)
  for tier in 0..game.tiers.size {
    expect best.by_tier[tier].to_int()
      == wins.count(won => won[tier] > 0 and won[..tier].sum() == 0)
    expect entry.draws_winning(tier).to_int() == wins.count(won => won[tier] > 0)
    expect entry.lines_winning(tier).to_int() == wins.sum(won => won[tier])
  }
}

fn as_ints(counts: [Integer]) -> List<Int> {
  counts.map(count => count.to_int() else panic("the game is small"))
}
