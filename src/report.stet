// Lays out the results as text.
import big { Integer }
import unicode
import ./figures
import ./fraction { Fraction }
import ./game { Amount, Condition, Game, Money, Pool, Prize }
import ./odds { LineOdds, Unwinnable }

fn money(sum: Money) -> Text { sum.text().with_commas() }

fn amount(sum: Amount) -> Text {
  match sum {
    :money(given) => money(given)
    :of_takings(percent) => "{percent.text().without_trailing_zeros()}% of takings"
  }
}

fn prize(paid: Prize) -> Text {
  match paid {
    :fixed(sum) => money(sum)
    :shared(sum) => "shares {amount(sum)}"
  }
}

fn condition(needed: Condition, pools: [Pool]) -> Text {
  count: Text = match needed.need {
    :at_least(least) => "{least}+"
    :exactly(exact) => "exactly {exact}"
  }

  pool = pools[needed.pool].name
  match needed.ball {
    :main => "{count} {pool}"
    :bonus => "{count} {pool} bonus"
  }
}

// Names come from the file, so all text goes through `format_table`, which makes it safe to print.
fn plain_lines(lines: [Text]) -> Text { unicode.format_table(lines.map(line => [line]), []) }

// Says back what the file was understood to mean.
pub fn summary(game: Game) -> Text {
  var lines = List<Text>()
  if game.name is some(name) { lines.push(name) }
  lines.push("A line costs {money(game.price)}.")
  for pool in game.pools {
    bonus: Text = if pool.bonus > 0 { ", then {pool.bonus} bonus" } else { "" }
    lines.push("Pool {pool.name}: pick {pool.picks} of {pool.balls}; draw {pool.drawn}{bonus}.")
  }

  var rows: List<List<Text>> = [["Tier", "Needs", "Prize"]]
  for tier in game.tiers {
    needs = tier.conditions.map(needed => condition(needed, game.pools)).join(" and ")
    rows.push([tier.name, needs, prize(tier.prize)])
  }

  plain_lines(lines) + "\n" + unicode.format_table(rows, [])
}

fn odds_row(label: Str, draws: Integer, possible: Integer) -> List<Text> {
  chance = Fraction { top: draws, bottom: possible }
  [copy label, figures.count(draws), figures.exact(chance), figures.odds(chance)]
}

pub fn line_odds(game: Game, line: LineOdds) -> Text {
  possible = line.possible_draws
  var rows: List<List<Text>> = [["Tier", "Draws", "Exact chance", "Odds"]]
  for position, tier in game.tiers {
    rows.push(odds_row(tier.name, line.draws.by_tier[position], possible))
  }

  rows.push(odds_row("Any prize", possible.sub(line.draws.losing), possible))
  rows.push(odds_row("No prize", line.draws.losing, possible))
  rows.push(["All draws", figures.count(possible)])
  "Odds for one line, which wins only its highest tier (odds are rounded up)\n"
    + unicode.format_table(rows, [:left, :right, :right, :right])
}

pub fn warnings(game: Game, unwinnable: [Unwinnable]) -> Text {
  plain_lines(unwinnable.map(flagged => {
    higher = flagged.taken_by.map(tier => "'{game.tiers[tier].name}'").join(" or ")
    reason: Text = if flagged.taken_by.is_empty() {
      "no draw gives a line what it needs"
    } else {
      "every line that qualifies wins {higher} instead"
    }

    "WARNING: '{game.tiers[flagged.tier].name}' can never be won: {reason}."
  }))
}
