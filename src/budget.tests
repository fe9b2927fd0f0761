import ./game_file
import ./model { GameSeed }

fn forecast(text: Str, entries: EntryCount) -> Forecast {
  game = game_file.parse(text)
  Forecast.new(game, Entry.new(game, game.pools.map(pool => pool.picks)), entries)
}

fn raffle(prize: Str, budget: Str) -> Text {
  "price: 1\nbudget: {budget}\npool main: pick 1 of 3\ntier Win: 1 main {prize}"
}

test "the expected payout is the average over every draw and every set of entries" (
  seed: GameSeed,
  extra: u8,
  more_entries: u8,
) {
  game = seed.game(max_balls: 4)
  held = model.held_numbers(game, extra)
  entries = 1 + Int(more_entries) % 3
  payouts = model.all_payouts(game, held, entries).map(payout => payout.fixed + payout.shared)
  average = Fraction.of_ints(payouts.sum(), 100 * payouts.size).in_lowest_terms()

  planned = Forecast.new(game, Entry.new(game, held), entries)
  payout = expected_payout(planned.costs, entries, bounds.first_bits)
  expect payout.low.in_lowest_terms() == average
  expect payout.high.in_lowest_terms() == average

  hair = Fraction.of_ints(1, Int.max_value())
  expect Forecast { ..planned, budget: average }.is_within_budget()
  expect not Forecast { ..planned, budget: average.sub(hair) }.is_within_budget()
}

test "a payout that equals the budget is within it, and a third of a penny more isn't" {
  expect forecast(raffle("pays 1.50", "50%"), 1000).is_within_budget()
  expect forecast(raffle("pays 3", "1.00"), 1).is_within_budget()
  expect not forecast(raffle("pays 3.01", "1.00"), 1).is_within_budget()
}

test "a shared prize that's all but sure to be won is judged at once" {
  entries = each(1_000_000, Int.max_value())
  expect forecast(raffle("shares 50%", "50%"), entries).is_within_budget()
  expect not forecast(raffle("shares 50%", "49.9999%"), entries).is_within_budget()
}

test "a tie that takes hundreds of digits is settled" {
  planned = forecast(raffle("shares 1", "1"), 1000)
  bottom = Integer.from_int(3).pow(1000)
  top = bottom.sub(Integer.from_int(2).pow(1000))
  expect Forecast { ..planned, budget: Fraction { top, bottom } }.is_within_budget()
  expect not Forecast {
    ..planned,
    budget: Fraction { top: top.sub_int(1), bottom },
  }.is_within_budget()
}
