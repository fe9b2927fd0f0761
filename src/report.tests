// Reads each figure back from what the command prints, and compares it with the model's exact
// count: first the report, then its warnings and its lines about the reserve, and last the poster.
import server/scenarios { run_command, write_file }
import ./command/helpers { with_game }
import ./command/printed {
  Printed, check_exact, check_four_digits, check_odds, check_two_places, read, table_rows,
  word_after,
}
import ./game { FourPlaces, TwoPlaces }
import ./game_file
import ./model { GameSeed }

// A small game, and how it's played.
data RunSeed { game: GameSeed, price: u8, budget: u8, is_percent: Bool, extra: u8, two: Bool }

const prize_kinds: List<Text> = [
  "pays 0", "pays 0.01", "shares 0", "shares 0.01", "shares 0%", "shares 1%",
]

fn winners_in_each_draw(game: Game, held: [Int]) -> List<List<Int>> {
  lines = model.lines_of(game, held.map(count => model.numbers_up_to(count)))
  model.all_draws(game).map(draw => model.winners_by_tier(game, lines, draw))
}

// "Any cash prize" is there just when some tier would pay its winner nothing.
fn winning_labels(game: Game) -> List<Text> {
  var expected = game.tiers.map(tier => tier.name) + ["Any prize"]
  if game.tiers.any(tier => pays_nothing(game, tier)) { expected.push("Any cash prize") }
  expected
}

fn pays_nothing(game: Game, tier: Tier) -> Bool {
  not model.is_paid(Game { ..game, tiers: [tier] }, [1], game.price.units)
}

// The row that a player would take for the odds of winning money.
fn cash_row(rows: Map<Text, List<Text>>) -> List<Text> {
  rows.get("Any cash prize") else rows["Any prize"]
}

// The takings are at least the price of the line that won.
fn paid_draws(game: Game, wins: [List<Int>]) -> Int {
  wins.count(won => model.is_paid(game, won, game.price.units))
}

test "every printed figure is the model's, rounded the unflattering way" (seed: RunSeed)
    with scenarios {
  set_time_limit(120s)
  budget: Amount = if seed.is_percent {
    :of_takings(FourPlaces.units(10_000 * Int(seed.budget)))
  } else {
    :money(TwoPlaces.units(seed.budget))
  }

  price = TwoPlaces.units(100 * ((Int(seed.price) + 1) % 4))
  game = Game { ..seed.game.game(max_balls: 5), price, budget }
  if game.tiers.is_empty() { return }  // A file has to have a tier.
  check_report(game, model.held_numbers(game, seed.extra), if seed.two { 2 } else { 1 })
}

// Generated games often have odds that come out even, which hides the direction of rounding.
test "so is every figure of a game whose odds need rounding in each kind of row" with scenarios {
  game = game_file.parse("""
    price: 1
    budget: {each("10%", "90%")}
    pool main: pick 3 of 7, bonus 1
    tier Top: 3 main shares 23%
    tier Bonus: 2 main and 1 main bonus pays 7.01
    tier Two: 2 main pays 1.37
    """)

  check_report(game, [each(3, 4)], 1)
}

// An entry of three numbers that wins Top also wins Low, so either may be the one that pays it.
test "so is every figure for each kind of prize, with or without money in it" with scenarios {
  set_time_limit(120s)
  game = game_file.parse("""
    price: {each(0, 1)}
    budget: 1
    pool main: pick 2 of 6
    tier Top: 2 main {each(prize_kinds)}
    tier Low: 1 main {each(prize_kinds)}
    """)

  check_report(game, [3], 1)
}

fn check_report(game: Game, held: [Int], entries: Int) {
  covers = List.filled_by(held.size, at => "--cover {game.pools[at].name}={held[at]}")
  with_game(model.file_text(game), () => {
    run = run_command("game -n {entries} {covers.join(" ")}")
    can_win_all = check_line_odds(run.stdout, game)
    check_entry_odds(run.stdout, game, held)
    check_payouts(run.stdout, game, held, entries)

    payouts = model.all_payouts(game, held, entries)
    takings = model.takings_in_pennies(game, held, entries)
    is_within = check_verdict(run.stdout, payouts, model.in_pennies(game.budget, takings))
    check_shortfall(run.stdout, payouts.count(payout => payout.fixed > takings), payouts.size)
    expect run.exit_code == if is_within and can_win_all { 0 } else { 1 }
  })
}

// Returns whether every tier can be won.
fn check_line_odds(output: Str, game: Game) -> Bool {
  wins = winners_in_each_draw(game, game.pools.map(pool => pool.picks))
  rows = table_rows(output, "Odds for one line")
  for position, tier in game.tiers {
    draws = wins.count(won => won[position] > 0)
    check_odds(rows[tier.name][0], rows[tier.name][2], draws, wins.size, :up)
    check_exact(rows[tier.name][1], draws, wins.size)
    expect output.contains("WARNING: '{tier.name}' can never be won") == (draws == 0)
  }

  check_order_warnings(output, game)

  losing = wins.count(won => won.sum() == 0)
  check_odds(rows["Any prize"][0], rows["Any prize"][2], wins.size - losing, wins.size, :up)
  check_odds(rows["No prize"][0], rows["No prize"][2], losing, wins.size, :down)
  check_exact(rows["Any prize"][1], wins.size - losing, wins.size)
  check_exact(rows["No prize"][1], losing, wins.size)
  check_exact(rows["All draws"][0], wins.size, 1)

  expect rows.keys() == winning_labels(game) + ["No prize", "All draws"]
  cash = cash_row(rows)
  paid = paid_draws(game, wins)
  check_odds(cash[0], cash[2], paid, wins.size, :up)
  check_exact(cash[1], paid, wins.size)
  not output.contains("can never be won")
}

fn check_entry_odds(output: Str, game: Game, held: [Int]) {
  is_plain = held == game.pools.map(pool => pool.picks)
  expect output.contains("Odds for an entry") == not is_plain
  if is_plain { return }

  wins = winners_in_each_draw(game, held)
  rows = table_rows(output, "Odds for an entry")
  for position, tier in game.tiers {
    cells = rows[tier.name]
    as_best = wins.count(won => won[position] > 0 and won[..position].sum() == 0)
    check_odds(cells[0], cells[1], as_best, wins.size, :up)
    check_odds(cells[2], cells[3], wins.count(won => won[position] > 0), wins.size, :up)
    check_exact(cells[4], wins.sum(won => won[position]), wins.size)
  }

  losing = wins.count(won => won.sum() == 0)
  check_odds(rows["Any prize"][0], rows["Any prize"][1], wins.size - losing, wins.size, :up)
  check_odds(rows["No prize"][0], rows["No prize"][1], losing, wins.size, :down)
  check_exact(rows["All draws"][0], wins.size, 1)

  expect rows.keys() == winning_labels(game) + ["No prize", "All draws"]
  cash = cash_row(rows)
  check_odds(cash[0], cash[1], paid_draws(game, wins), wins.size, :up)
  check_entry_winnings(output, game, held)
}

// Each draw that wins something is counted in the row that's labeled with its matches.
fn check_entry_winnings(output: Str, game: Game, held: [Int]) {
  numbers = held.map(count => model.numbers_up_to(count))
  lines = model.lines_of(game, numbers)
  rows = table_rows(output, "Winning lines in each tier")
  var draws_by_label = Map<Text, Int>()
  for draw in model.all_draws(game) {
    won = model.winners_by_tier(game, lines, draw)
    if won.sum() == 0 { continue }
    label = matches_label(game, numbers, draw)
    expect rows[label][1..].map(cell => read(cell).units) == won
    draws_by_label.increment(label)
  }

  expect Map.of_pairs(rows.map((label, cells) => (label, read(cells[0]).units))) == draws_by_label
}

fn matches_label(game: Game, numbers: [List<Int>], draw: [model.Drawn]) -> Text {
  var parts = List<Text>()
  for at, pool in game.pools {
    parts.push("{draw[at].main.count(ball => numbers[at].has(ball))} {pool.name}")
    bonus = draw[at].bonus.count(ball => numbers[at].has(ball))
    if bonus > 0 { parts.push("{bonus} {pool.name} bonus") }
  }

  parts.join(", ")
}

fn check_payouts(output: Str, game: Game, held: [Int], entries: Int) {
  wins = winners_in_each_draw(game, held)
  takings = model.takings_in_pennies(game, held, entries)
  expect read(word_after(output, "with takings of ")) == Printed { units: takings, scale: 100 }

  rows = table_rows(output, "Expected from")
  for position, tier in game.tiers {
    winners = entries * wins.sum(won => won[position])
    check_four_digits(rows[tier.name][0], winners, wins.size, :down)

    // The same game, in which only this tier pays.
    var alone = copy game
    for other, edit unpaid in alone.tiers {
      if other != position { unpaid.prize = :fixed(0) }
    }

    check_payout(rows[tier.name][1..], model.all_payouts(alone, held, entries), takings)
  }

  check_payout(rows["Total"], model.all_payouts(game, held, entries), takings)
}

fn check_payout(cells: [Text], payouts: [model.Payout], takings: Int) {
  paid = payouts.sum(payout => payout.fixed + payout.shared)
  check_two_places(cells[0], paid, 100 * payouts.size, :up)
  if takings == 0 {
    expect cells[1] == "-"
  } else {
    check_two_places(cells[1].trim_suffix("%"), 100 * paid, takings * payouts.size, :up)
  }
}

// Returns whether the game is within its budget, which is in pennies.
fn check_verdict(output: Str, payouts: [model.Payout], budget: Int) -> Bool {
  expect read(word_after(output, " the budget of ")) == Printed { units: budget, scale: 100 }
  excess = payouts.sum(payout => payout.fixed + payout.shared) - budget * payouts.size
  if excess <= 0 {
    spare = word_after(output, "WITHIN BUDGET: the expected payout leaves ")
    check_two_places(spare, -excess, 100 * payouts.size, :down)
  } else {
    over = word_after(output, "OVER BUDGET: the expected payout is ")
    check_two_places(over, excess, 100 * payouts.size, :up)
  }

  excess <= 0
}

fn check_shortfall(output: Str, short: Int, all: Int) {
  chance = word_after(output, "exceed the takings: ")
  if short == 0 {
    expect chance == "none,"
  } else if short == all {
    expect chance == "100%,"
  } else {
    check_chance(output, "exceed the takings: ", short, all)
  }
}

// Checks a chance that's neither 0 nor 1, and ends the output.
fn check_chance(output: Str, label: Str, short: Int, all: Int) {
  if short * 10_000 > all * 9999 {
    expect output.ends_with("{label}more than 99.99%.\n")
  } else {
    check_four_digits(word_after(output, label).trim_suffix("%"), 100 * short, all, :up)
    check_four_digits(word_after(output, "% (1 in ").trim_suffix(")"), all, short, :down)
  }
}

const overlapping_rules: List<Text> = [
  "1 main bonus",
  "3 main",
  "2 main",
  "exactly 2 main",
  "1 main",
  "exactly 0 main",
  "1 main and 1 main bonus",
]

const ranked_prizes: List<Text> = [
  "pays 0", "pays 0.01", "pays 2", "pays 2.01", "pays 25", "shares 1", "shares 30", "shares 50%",
]

// Few generated games have several fixed prizes whose rules overlap.
test "every pair of tiers that's out of order is flagged, and no other" (seeds: [(u8, u8); 5])
    with scenarios {
  set_time_limit(120s)
  var text = "price: 1\nbudget: 100\npool main: pick 3 of 7, bonus 1\n"
  for at, (rule, paid) in seeds {
    text.add("tier T{at}: {overlapping_rules[Int(rule) % overlapping_rules.size]} ")
    text.add("{ranked_prizes[Int(paid) % ranked_prizes.size]}\n")
  }

  game = game_file.parse(text)
  with_game(text, () => {
    (full, for_players) = (run_command("game -n 1"), run_command("game --poster"))
    exit_code = if check_line_odds(full.stdout, game) { 0 } else { 1 }
    check_order_warnings(for_players.stderr, game)
    expect full.exit_code == exit_code and for_players.exit_code == exit_code
  })
}

// The warnings end with one for each pair of tiers in which a line wins the smaller fixed prize.
fn check_order_warnings(output: Str, game: Game) {
  line = game.pools.map(pool => model.numbers_up_to(pool.picks))
  draws = model.all_draws(game)
  var expected = List<Text>()
  for first_at, first in game.tiers {
    :fixed(paid) = first.prize else continue
    taken = draws.filter(draw => model.tier_won(game, line, draw) == first_at)
    for later_at, later in game.tiers {
      :fixed(missed) = later.prize else continue
      if 0 < paid < missed
          and taken.any(draw => model.qualifies(later, line, draw))
          and draws.any(draw => model.tier_won(game, line, draw) == later_at) {
        expected.push(
          "WARNING: '{first.name}' pays {paid}, but takes lines that qualify for '{later.name}', "
            + "which pays {missed}."
        )
      }
    }
  }

  printed: List<Text> = output.lines().filter(row => row.starts_with("WARNING")).map(row => "{row}")
  expect printed[printed.count(row => row.contains("can never be won"))..] == expected
}

test "a risk leaves the report as it was, and adds the model's figures" (seed: RunSeed, reserve: u8)
    with scenarios {
  set_time_limit(120s)
  plain = Game {
    ..seed.game.game(max_balls: 4),
    price: TwoPlaces.units(100 * (Int(seed.price) % 3)),
  }

  if plain.tiers.is_empty() { return }  // A file has to have a tier.
  game = Game { ..plain, risk: :percent(10), reserve: TwoPlaces.units(reserve) }
  held = model.held_numbers(game, seed.extra)
  entries = if seed.two { 2 } else { 1 }
  covers = List.filled_by(held.size, at => "--cover {game.pools[at].name}={held[at]}")
  with_game(model.file_text(plain), () => {
    before = run_command("game -n {entries} {covers.join(" ")}")
    write_file("game", model.file_text(game))
    run = run_command("game -n {entries} {covers.join(" ")}")
    added = run.stdout.strip_prefix("{before.stdout}\n") else panic("the report has changed")
    lines = added.lines()
    check_running_short("{lines[0]}\n", game, held, entries)

    (top, bottom) = (Integer.from_int(1), Integer.from_int(10))
    (need, _) = model.largest_need(game, held, top, bottom, entries, entries)
    is_enough = game.reserve.units >= need
    expect lines[1..] == [
      "Reserve needed for a risk of at most 10%: {TwoPlaces.units(need)}.",
      if is_enough { "ENOUGH RESERVE." } else { "NOT ENOUGH RESERVE." },
    ]
    expect run.exit_code == if is_enough { before.exit_code } else { 1 }
  })
}

fn check_running_short(line: Str, game: Game, held: [Int], entries: Int) {
  label = "Chance that all prizes exceed the takings plus the reserve of {game.reserve}: "
  payouts = model.all_payouts(game, held, entries)
  funds = model.takings_in_pennies(game, held, entries) + game.reserve.units
  short = payouts.count(payout => payout.fixed + payout.shared > funds)
  if short == 0 {
    expect line == "{label}none.\n"
  } else if short == payouts.size {
    expect line == "{label}100%.\n"
  } else {
    check_chance(line, label, short, payouts.size)
  }
}

test "a reserve that isn't settled is a range, with no number of entries" {
  needed = Needed.between(Integer.from_int(120_000), Integer.from_int(150_000))
  expect reserve_needed(needed, :percent(1), Sales { fewest: 100, most: 1000 })
    == "Reserve needed for a risk of at most 1% with 100 to 1,000 entries: "
      + "between 1,200.00 and 1,500.00.\n"
}

test "a poster has the model's odds, rounded up to whole numbers" (seed: GameSeed, is_free: Bool)
    with scenarios {
  set_time_limit(120s)
  game = Game { ..seed.game(max_balls: 7), price: if is_free { 0 } else { 1 } }
  if game.tiers.is_empty() { return }  // A file has to have a tier.
  wins = winners_in_each_draw(game, game.pools.map(pool => pool.picks))
  with_game(model.file_text(game), () => {
    run = run_command("game --poster")
    rows = table_rows(run.stdout, "Tier", heading_lines: 1)
    expect rows.keys() == winning_labels(game)
    for position, tier in game.tiers {
      draws = wins.count(won => won[position] > 0)
      expect (rows[tier.name][1] == "no cash") == pays_nothing(game, tier)
      expect rows[tier.name][2] == whole_odds(draws, wins.size)
      expect run.stderr.contains("WARNING: '{tier.name}' can never be won") == (draws == 0)
    }

    expect rows["Any prize"] == [whole_odds(wins.count(won => won.sum() > 0), wins.size)]
    expect cash_row(rows) == [whole_odds(paid_draws(game, wins), wins.size)]
    check_order_warnings(run.stderr, game)
    expect run.exit_code == if run.stderr.contains("can never be won") { 1 } else { 0 }
  })
}

fn whole_odds(draws: Int, all: Int) -> Text {
  if draws == 0 { "never" } else { "1 in {all.ceil_div(draws).with_commas()}" }
}

test "a poster says 'no cash' just when a prize has no money in it, and else what the report does" {
  game = game_file.parse("""
    price: {each(0, 1)}
    budget: 1
    pool main: pick 2 of 6
    tier Top: {each(2, 3)} main {each(prize_kinds)}
    """)

  reported = table_rows(summary(game), "Tier", heading_lines: 1)["Top"][1]
  shown = table_rows(poster(game, odds.of_line(game)), "Tier", heading_lines: 1)["Top"][1]
  expect reported != "no cash"
  expect shown == if pays_nothing(game, game.tiers[0]) { "no cash" } else { reported }
}

test "the budget, the risk and the reserve make no difference to a poster or its exit code" (
  seed: GameSeed,
  budget: Amount,
  risk: RiskLimit,
  reserve: Money,
) with scenarios {
  set_time_limit(120s)
  plain = seed.game(max_balls: 12)
  if plain.tiers.is_empty() { return }  // A file has to have a tier.
  with_game(model.file_text(plain), () => {
    before = run_command("game --poster")
    write_file("game", model.file_text(Game { ..plain, budget, risk, reserve }))
    expect before.exit_code <= 1 and run_command("game --poster") == before
  })
}
