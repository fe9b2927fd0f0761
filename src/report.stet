// Lays out the results as text, for the report and the poster.
import big { Integer }
import unicode
import ./bounds { Bounds }
import ./budget { Cost, Forecast }
import ./chances { Chance }
import ./entry { Entry }
import ./figures { Figure, RoundedChance }
import ./fraction { Fraction }
import ./game { Amount, Condition, Game, Hits, Money, Pool, Prize, RiskLimit, Tier }
import ./odds { LineOdds, Misorder, Unwinnable }
import ./reserve { Needed, Sales, Verdict }
import ./summary_rows { SummaryRow }

fn money(sum: Money) -> Text { sum.text().with_commas() }

fn amount(sum: Amount) -> Text {
  match sum {
    :money(given) => money(given)
    :of_takings(percent) => "{percent.text().without_trailing_zeros()}% of takings"
  }
}

fn prize(paid: Prize) -> Text {
  match paid {
    :fixed(sum) => money(sum)
    :shared(sum) => "shares {amount(sum)}"
  }
}

fn condition_text(condition: Condition, pools: [Pool]) -> Text {
  count: Text = match condition.count {
    :at_least(least) => "{least}+"
    :exactly(exact) => "exactly {exact}"
  }

  pool = pools[condition.pool].name
  match condition.ball {
    :main => "{count} {pool}"
    :bonus => "{count} {pool} bonus"
  }
}

// Names come from the file, so all text goes through `format_table`, which makes it safe to print.
fn plain_lines(lines: [Text]) -> Text { unicode.format_table(lines.map(line => [line]), []) }

// A table whose first column has labels, and whose others have figures.
fn figure_table(rows: [List<Text>]) -> Text {
  var alignments = List.filled(rows[0].size, unicode.Align.right)
  alignments[0] = :left
  unicode.format_table(rows, alignments)
}

fn pool_line(pool: Pool) -> Text {
  bonus: Text = if pool.bonus > 0 { ", then {pool.bonus} bonus" } else { "" }
  "Pool {pool.name}: pick {pool.picks} of {pool.balls}; draw {pool.drawn}{bonus}."
}

// The lines that open the output: the game's name, then `terms`, and then its pools.
fn heading(game: Game, take terms: Text) -> Text {
  var lines = List<Text>()
  if game.name is some(name) { lines.push(name) }
  lines.push(terms)
  plain_lines(lines + game.pools.map(pool => pool_line(pool)))
}

fn rule_text(tier: Tier, pools: [Pool]) -> Text {
  tier.conditions.map(condition => condition_text(condition, pools)).join(" and ")
}

// Says back what the file was understood to mean.
pub fn summary(game: Game) -> Text {
  var rows: List<List<Text>> = [["Tier", "Needs", "Prize"]]
  for tier in game.tiers {
    rows.push([tier.name, rule_text(tier, game.pools), prize(tier.prize)])
  }

  terms = "A line costs {money(game.price)}, and the payout budget is {amount(game.budget)}."
  heading(game, terms) + "\n" + unicode.format_table(rows, [])
}

// A row that sums up the tiers, and the number of draws that win what it names.
data Overall { row: SummaryRow, draws: Integer }

// "Any cash prize" is only shown, and only counted, if some tier pays no money.
fn overall_wins(game: Game, take winning: Integer, count_cash: fn() -> Integer) -> List<Overall> {
  any_prize = Overall { row: :any_prize, draws: winning }
  if not game.has_cashless_tier() { return [any_prize] }
  [any_prize, Overall { row: :any_cash_prize, draws: count_cash() }]
}

fn overall_line_wins(game: Game, line: LineOdds) -> List<Overall> {
  overall_wins(game, line.possible_draws.sub(line.draws.losing), () => line.draws.with_cash(game))
}

fn odds_row(
  label: Str,
  draws: Integer,
  possible: Integer,
  as_odds: fn(Fraction) -> Text,
) -> List<Text> {
  chance = Fraction { top: draws, bottom: possible }
  [copy label, figures.count(draws), figures.exact(chance), as_odds(chance)]
}

pub fn line_odds(game: Game, line: LineOdds) -> Text {
  possible = line.possible_draws
  var rows: List<List<Text>> = [["Tier", "Draws", "Exact chance", "Odds"]]
  for position, tier in game.tiers {
    rows.push(odds_row(tier.name, line.draws.by_tier[position], possible, figures.winning_odds))
  }

  for overall in overall_line_wins(game, line) {
    rows.push(odds_row(overall.row.label, overall.draws, possible, figures.winning_odds))
  }

  rows.push(odds_row(SummaryRow.no_prize.label, line.draws.losing, possible, figures.losing_odds))
  rows.push([SummaryRow.all_draws.label, figures.count(possible)])
  "Odds for one line, which wins only its highest tier (rounded against the player)\n"
    + figure_table(rows)
}

// What the players are shown, in place of the report.
pub fn poster(game: Game, line: LineOdds) -> Text {
  var rows: List<List<Text>> = [["Tier", "Needs", "Prize", "Odds"]]
  for position, tier in game.tiers {
    paid: Text = if game.pays_money(tier) { prize(tier.prize) } else { "no cash" }
    tier_odds = poster_odds(line.draws.by_tier[position], line)
    rows.push([tier.name, rule_text(tier, game.pools), paid, tier_odds])
  }

  for overall in overall_line_wins(game, line) {
    rows.push([overall.row.label, "", "", poster_odds(overall.draws, line)])
  }

  heading(game, "A line costs {money(game.price)}.")
    + "\n{unicode.format_table(rows, [])}\nA line wins only its highest tier.\n"
}

// The poster can't give away the budget, the risk or the reserve, since it's the same for any.
pub proof fn poster_hides_finances(game: Game, other: Game) {
  require other.name == game.name, other.price == game.price
  require other.pools == game.pools, other.tiers == game.tiers
  claim poster(other, odds.of_line(other)) == poster(game, odds.of_line(game))
}

fn poster_odds(draws: Integer, line: LineOdds) -> Text {
  figures.whole_winning_odds(Fraction { top: draws, bottom: line.possible_draws })
}

// It's empty if there's nothing to warn of.
pub fn warnings(game: Game, line: LineOdds) -> Text {
  plain_lines(
    line.unwinnable.map(flagged => unwinnable_warning(game, flagged))
      + line.misordered.map(pair => order_warning(game, pair))
  )
}

fn unwinnable_warning(game: Game, flagged: Unwinnable) -> Text {
  higher = flagged.taken_by.map(tier => "'{game.tiers[tier].name}'").join(" or ")
  reason: Text = if flagged.taken_by.is_empty() {
    "no draw gives a line what it needs"
  } else {
    "every line that qualifies wins {higher} instead"
  }

  "WARNING: '{game.tiers[flagged.tier].name}' can never be won: {reason}."
}

fn order_warning(game: Game, pair: Misorder) -> Text {
  (first, later) = (game.tiers[pair.tier], game.tiers[pair.later])
  "WARNING: '{first.name}' pays {prize(first.prize)}, "
    + "but takes lines that qualify for '{later.name}', which pays {prize(later.prize)}."
}

// The odds for an entry that plays more than one line.
pub fn entry_odds(game: Game, entry: Entry) -> Text {
  best = entry.draws_by_best_tier(game)
  var rows: List<List<Text>> = [
    ["Tier", "Best in draws", "Odds as best", "Won in draws", "Odds of winning", "Average lines"],
  ]
  for position, tier in game.tiers {
    rows.push(
      [tier.name]
        + count_and_odds(best.by_tier[position], entry)
        + count_and_odds(entry.draws_winning(position), entry)
        + [figures.exact(entry.per_draw(entry.lines_winning(position)))]
    )
  }

  winning = entry.possible_draws.sub(best.losing)
  for overall in overall_wins(game, winning, () => entry.draws_winning_cash(game)) {
    rows.push([copy overall.row.label] + count_and_odds(overall.draws, entry))
  }

  rows.push([
    SummaryRow.no_prize.label,
    figures.count(best.losing),
    figures.losing_odds(entry.per_draw(best.losing)),
  ])
  rows.push([SummaryRow.all_draws.label, figures.count(entry.possible_draws)])

  held = List.filled_by(game.pools.size, at => "{entry.held[at]} {game.pools[at].name}")
  title = "Odds for an entry of {held.join(" and ")} numbers, "
    + "which plays {figures.count(entry.lines)} lines"
  plain_lines([title]) + figure_table(rows)
}

fn count_and_odds(draws: Integer, entry: Entry) -> List<Text> {
  [figures.count(draws), figures.winning_odds(entry.per_draw(draws))]
}

// Shows how many of an entry's lines win each tier, for each way in which it can win.
pub fn entry_winnings(game: Game, entry: Entry) -> Text {
  var rows: List<List<Text>> = [["Entry matches", "Draws"]]
  rows[0].append(game.tiers.map(tier => tier.name))
  for _, outcome in reverse entry.outcomes {
    if outcome.best_tier() is none { continue }
    lines = outcome.lines.by_tier.map(count => figures.count(count))
    rows.push([matched(outcome.hits, game.pools), figures.count(outcome.draws)] + lines)
  }

  "Winning lines in each tier for that entry\n" + figure_table(rows)
}

fn matched(hits: [Hits], pools: [Pool]) -> Text {
  var parts = List<Text>()
  for at, pool in pools {
    parts.push("{hits[at].main} {pool.name}")
    if hits[at].bonus > 0 { parts.push("{hits[at].bonus} {pool.name} bonus") }
  }

  parts.join(", ")
}

pub fn payouts(game: Game, entry: Entry, forecast: Forecast) -> Text {
  var rows: List<List<Text>> = [["Tier", "Winning lines", "Payout", "Of takings"]]
  for position, tier in game.tiers {
    winners =
      figures.significant(budget.expected_winners(entry, forecast.entries, position), :floor)
    rows.push([tier.name, winners] + payout_cells([forecast.costs[position]], forecast))
  }

  rows.push([copy SummaryRow.total.label, ""] + payout_cells(forecast.costs, forecast))
  entries = forecast.entries.with_noun("random entry", "random entries")
  takings = figures.exact_money(forecast.takings)
  "Expected from {entries}, with takings of {takings} (payouts are rounded up)\n"
    + figure_table(rows)
}

// The payout as money, and as a percentage of the takings if there are any.
fn payout_cells(costs: [Cost], forecast: Forecast) -> List<Text> {
  payout = scaled_payout(costs, forecast, Fraction.of_ints(1, 1)).text()
  if forecast.takings.top.is_zero() { return [payout, "-"] }
  percent = scaled_payout(costs, forecast, forecast.takings.inverse().mul(Fraction.of_ints(100, 1)))
  [payout, "{percent.text()}%"]
}

fn scaled_payout(costs: [Cost], forecast: Forecast, scale: Fraction) -> Figure {
  require not scale.top.negative

  // A payout never looks smaller than it is.
  spec exact = budget.exact_payout(costs, forecast.entries).times(scale.value())
  claim exact.at_most(result.value()) and result.is_rounded(exact, :ceiling) and result.places == 2

  figures.settled(
    bits => budget.expected_payout(costs, forecast.entries, bits).times(scale),
    :ceiling,
  )
}

pub fn budget_verdict(forecast: Forecast, is_within: Bool) -> Text {
  limit = figures.exact_money(forecast.budget)
  if is_within {
    "WITHIN BUDGET: the expected payout leaves {spare(forecast).text()} of the budget of {limit}.\n"
  } else {
    over = excess(forecast).text()
    "OVER BUDGET: the expected payout is {over} more than the budget of {limit}.\n"
  }
}

fn spare(forecast: Forecast) -> Figure {
  // What's left of the budget never looks larger than it is.
  spec exact = forecast.budget.value().minus(budget.exact_payout(forecast.costs, forecast.entries))
  claim result.value().at_most(exact) and result.is_rounded(exact, :floor) and result.places == 2

  figures.settled(bits => forecast.payout(bits).subtracted_from(forecast.budget), :floor)
}

fn excess(forecast: Forecast) -> Figure {
  // An overspend never looks smaller than it is.
  spec exact = budget.exact_payout(forecast.costs, forecast.entries).minus(forecast.budget.value())
  claim exact.at_most(result.value()) and result.is_rounded(exact, :ceiling) and result.places == 2

  figures.settled(bits => forecast.payout(bits).minus(forecast.budget), :ceiling)
}

pub fn shortfall_chance(chance: Chance) -> Text {
  shown: Text = match chance {
    :impossible => "none, since no entry can win more in fixed prizes than it costs"
    :certain => "100%, since every entry wins more in fixed prizes than it costs"
    :possible(known) => rounded_chance(known)
  }

  "Chance that fixed prizes exceed the takings: {shown}.\n"
}

pub fn running_short_chance(chance: Chance, reserve: Money) -> Text {
  shown: Text = match chance {
    :impossible => "none"
    :certain => "100%"
    :possible(known) => rounded_chance(known)
  }

  "Chance that all prizes exceed the takings plus the reserve of {money(reserve)}: {shown}.\n"
}

fn rounded_chance(known: Bounds) -> Text {
  match RoundedChance.of(known) {
    :figure(figure) => figure.text()
    :range(range) => "{range.text()} (a higher --effort may narrow that)"
  }
}

// `sales` is none unless a range was asked for.
pub fn reserve_needed(needed: Needed, risk: RiskLimit, sales: Sales?) -> Text {
  limit: Text = match risk {
    :percent(percent) => "{percent.text().without_trailing_zeros()}%"
    :one_in(odds) => "1 in {odds.with_commas()}"
  }

  range: Text = if sales is some(asked) {
    " with {asked.fewest.with_commas()} to {asked.most.with_commas()} entries"
  } else {
    ""
  }

  answer: Text = match needed {
    :exactly(sum, _) if sales is none => in_money(sum)
    :exactly(sum, at) => "{in_money(sum)}, at {at.with_noun("entry", "entries")}"
    :between(low, high) => "between {in_money(low)} and {in_money(high)}"
  }

  "Reserve needed for a risk of at most {limit}{range}: {answer}.\n"
}

fn in_money(pennies: Integer) -> Text { Figure { units: pennies, places: 2 }.text() }

pub table reserve_verdict(verdict: Verdict) -> Str {
  :enough     => "ENOUGH RESERVE.\n"
  :not_enough => "NOT ENOUGH RESERVE.\n"
  :unsettled  => "RESERVE NOT SETTLED: allow more effort.\n"
}
